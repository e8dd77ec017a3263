// Follows the example in README.md, taking the rows and the page's answers from its own text.
import test_tabs { css, open_tab }
import ./helpers { enter }

const readme: [u8] = embed "../../README.md"

fn example() -> Str {
  text = readme.utf8() else panic("it's text")
  (_, some(rest)) = text.cut_text("## An example") else panic("it has an example")
  rest.cut_text("\n## ").0
}

fn single_spaced(text: Str) -> Text { text.words().list().join(" ") }

// The lines of the indented block in the step with this number.
fn block_in(step: Int) -> List<Text> {
  (_, some(rest)) = example().cut_text("\n{step}. ") else panic("it has that step")
  lines = rest.cut_text("\n{step + 1}. ").0.lines()
  lines.filter(line => line.starts_with("       ")).map(single_spaced)
}

fn is_quoted(shown: [Text]) -> Bool {
  shown.size == 1 and single_spaced(example()).contains("\"{shown[0]}\"")
}

test "the example in README.md runs as it's shown" with test_tabs {
  set_time_limit(2m)
  tab = open_tab("/")
  tab.click("Paste your own")
  tab.paste("Prayer table", block_in(1).join("\n"))
  expect is_quoted(tab.texts(css(".alert.success")))
  tab.click("Use this table")

  tab.click("Sleep and clashes")
  expect is_quoted(tab.texts(css(".verdict:not(.success)")))

  tab.click("Day and year")
  tab.click("Edit Ready for bed")
  enter(tab, "Starts at", "20:40")
  expect is_quoted(tab.texts(css(".findings li")))

  tab.click("Bell sheets")
  tab.click("Print sheet 1")
  tab.set_printing(true)
  expect tab.texts(css(".paper h2, .paper .number, .bells h3, .bells tbody tr")) == block_in(4)
}
