import test_tabs { css, open_tab }
import ./helpers { open_school }

with test_tabs

test "no screen spills over the side of a phone" {
  tab = open_tab("/")
  tab.resize(390, 800)
  for screen in ["Prayer times", "Sleep and clashes", "Bell sheets", "Day and year"] {
    tab.click(screen)
    expect not tab.overflows_horizontally(css("html"))
  }
}

test "nothing that's clicked or typed at random breaks the page" {
  set_time_limit(3m)
  open_school().run_random_steps(120)
}
