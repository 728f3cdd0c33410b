// Reads the words of a survey's headings, and tells which columns are parts of one question.
import unicode
import ./hours_tokens
import ./numbering { without_numbers }

// Columns are one question just when their headings give equal values.
pub type Question = days | grid(wording: Text) | plain(wording: Text)

pub fn of(heading: Str) -> Question {
  if names_days(heading) { return :days }
  match grid_parts(heading) {
    some((title, _)) => :grid(without_numbers(title))
    none => :plain(without_numbers(heading))
  }
}

pub fn names_days(text: Str) -> Bool {
  tokens = hours_tokens.split(text) catch _ { return false }
  tokens is [:days(_)]
}

// A form's grid question has a column for each of its rows, with a heading such as "When are you
// free? [Monday]". These are the grid's title and that row's label.
pub fn grid_parts(heading: Str) -> (Text, Text)? {
  (title, inside) = heading.cut_last('[')
  (title.trim(), try (try inside).strip_suffix("]"))
}

// The words before any brackets, with a space at each end to match the edge of a word.
pub fn padded(heading: Str) -> Text { " {unicode.lower(heading.cut('[').0.trim())} " }

pub fn mentions(text: Str, parts: [Str]) -> Bool { parts.any(part => text.contains(part)) }
