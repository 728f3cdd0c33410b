// A cell that isn't blank, and what its column's heading says of it.
import unicode
import ./columns { Column }

pub data Answer { column: Column, label: Text?, is_in_doubt: Bool, text: Text }

pub fn Answer.quoted(self) -> Text { "“{@text}” under “{@column.heading}”" }

pub fn means_nothing(text: Str) -> Bool {
  unicode.lower(text) is "" | "-" | "none" | "n/a" | "no" | "busy" | "not available" | "unavailable"
}
