// Reads a list of skills or topics that's written in one cell.
import unicode
import ./answer { means_nothing }
import ./numbering { number_in, unnumbered }
import ./parentheses

// Commas only separate the items if nothing else does, since a topic's title may have one.
pub fn split_list(text: Str) -> List<Text> {
  var parts = parentheses.split_outside(text.trim(), ";\n>")
  if parts.size == 1 { parts = parentheses.split_outside(text, ",") }
  var items = parts.map(part => Text(unicode.trim(part))).filter(item => not item.is_empty())
  if items.all(item => unnumbered(item) != item) {
    items.sort_by(item => number_in(item) else Int.max_value())
  }

  items.map(item => unnumbered(item)).filter(item => not means_nothing(item))
}
