// How a test's result fits on its box. Part of a result can say the opposite of the whole, so a box
// shows all of it or none.
import unicode/wrapping
import ../report/words
import ../rules/step { Step }

// These are in pixels. Beside its method, a result leaves room for the start of that.
const line_width = 206
const width_beside_method = 130
const most_lines = 3

const too_long = "Too long. See Receipts or Test results."

// `lines` is how many it needs under the method, and is 0 if it goes beside that.
pub data Outcome { text: Text, lines: Int, is_left_off: Bool = false }

pub fn Outcome.new(step: Step) -> Outcome {
  text = words.outcome(step)
  if width(text) <= width_beside_method { return Outcome { text, lines: 0 } }
  lines = line_count(text)
  if lines <= most_lines { return Outcome { text, lines } }
  Outcome { text: too_long, lines: line_count(too_long), is_left_off: true }
}

// A word that's wider than a line is broken, which can waste a letter's width on each.
fn line_count(text: Str) -> Int {
  rows = wrapping.at_spaces(text, F64(line_width), word => F64(width(word)))
  rows.sum(row => if width(row) <= line_width {
    1
  } else {
    width(row).ceil_div(line_width - wide_letter)
  })
}

fn width(text: Str) -> Int { text.chars.list().sum(letter_width) }

const wide_letter = 28

// Fonts differ, so these go by a wide one, DejaVu Sans Bold. If a result is wider still, it wraps,
// and pushes down the lines under it.
table letter_width(letter: Char) -> Int {
  ' ' or '\'' or ',' or '-' or '.' or 'I' or 'f' or 'i' or 'j' or 'l' or 'r' or 't' => 7
  '%' or '&' or '@' or 'M' or 'W' or 'm' or 'w' => 16
  'a'..='z' or '0'..='9'                   => 10
  '!'..='~'                                => 12
  '\u{a0}'..='\u{52f}'                     => 17
  '\u{fdfd}' or '\u{10000}'..='\u{10ffff}' => line_width
  else                                     => wide_letter
}
