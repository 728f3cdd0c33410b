// Tells which of a survey's columns are parts of one question.
import ./hours_tokens
import ./numbering { without_numbers }

// Columns are one question just when their headings give equal values.
pub type Question = days | grid(wording: Text) | plain(wording: Text)

pub fn of(heading: Str) -> Question {
  if names_days(heading) { return :days }
  match grid_parts(heading) {
    some((title, _)) => :grid(without_numbers(title))
    none => :plain(without_numbers(heading))
  }
}

pub fn names_days(text: Str) -> Bool {
  tokens = hours_tokens.split(text) catch _ { return false }
  tokens is [:days(_)]
}

// A form's grid question has a column for each of its rows, with a heading such as "When are you
// free? [Monday]". These are the grid's title and that row's label.
pub fn grid_parts(heading: Str) -> (Text, Text)? {
  (title, inside) = heading.cut_last('[')
  (title.trim(), try (try inside).strip_suffix("]"))
}
