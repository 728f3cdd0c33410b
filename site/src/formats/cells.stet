// Splits text from a spreadsheet or a CSV file into rows of cells.
import csv

pub fn rows_in(text: Str) -> List<List<Text>> { split_at(text, separator_in(text)) }

// The guess goes by counting, and the commas within cells may well outnumber the real separators.
fn separator_in(text: Str) -> csv.Separator {
  if is_separator(text, '\t') { return '\t' }

  // Only the real separator can follow the first cell's closing quote.
  if text.starts_with("\"") {
    if is_separator(text, ',') { return ',' }
    if is_separator(text, ';') { return ';' }
  }

  csv.guess_separator(text)
}

fn is_separator(text: Str, separator: csv.Separator) -> Bool {
  rows = split_at(text, separator) catch csv.ParseError(_) { return false }
  rows is [headings, ..] and headings.size > 1 and rows[1..].any(row => row.size > 1)
}

fn split_at(text: Str, separator: csv.Separator) -> List<List<Text>> {
  leniency = csv.Leniency { quotes: :allow_bare, trim_around_quotes: true }
  csv.rows(csv.repair(text, separator, leniency), separator)
}
