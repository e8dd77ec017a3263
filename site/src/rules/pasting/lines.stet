// One line of a paste, and what's said when it can't be read.
import ../clock { Minute }

// `line` counts from 1, and is none if the trouble is with the whole text.
pub data Unreadable { line: Int?, reason: Text }

pub fn Unreadable.message(self) -> Text {
  if @line is some(number) { "Line {number}: {@reason}" } else { @reason }
}

// A line that has times is a row. Any other is a note: a title, headings, a remark or a blank.
pub data Line { number: Int, text: Str, words: [Str], times: [Minute] }

pub fn Line.problem(self, reason: Str) -> Unreadable { Unreadable { line: @number, reason } }

// Why a note that looks like a row is refused. Passing over it would drop a date.
pub const lost_times =
  "no times can be read. Write each as 04:21, with no seconds, or delete this line."
