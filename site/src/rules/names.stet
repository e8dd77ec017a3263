// A name may run from right to left, and then it would draw the numbers beside it into its own
// order.

// Takes out the marks by which a name could end its own isolation, or run on past it.
pub fn contained(name: Str) -> Text {
  var safe = name.replace("\u{2029}", " ")
  for mark in ["\u{2066}", "\u{2067}", "\u{2068}", "\u{2069}"] { safe = safe.replace(mark, "") }
  safe
}

// For a name that's joined into plain text. In markup, the view Name does this with no hidden
// marks.
pub fn isolated(name: Str) -> Text {
  for letter in name.chars {
    if can_turn_text(letter) { return "\u{2068}{contained(name)}\u{2069}" }
  }

  name
}

// These are Unicode's blocks for right-to-left scripts, and its marks that set a direction.
table can_turn_text(letter: Char) -> Bool {
  '\u{590}'..='\u{8ff}' or '\u{fb1d}'..='\u{fdff}' or '\u{fe70}'..='\u{fefc}' => true
  '\u{10800}'..='\u{10fff}' or '\u{1e800}'..='\u{1efff}' => true
  '\u{200f}' or '\u{2029}'..='\u{202e}' or '\u{2066}'..='\u{2069}' => true
  else => false
}

expect isolated("Khataman Qur’an") == "Khataman Qur’an"
expect isolated("\u{2069}عيد 2") == "\u{2068}عيد 2\u{2069}"
