// Finds the numbers in a heading or an answer, and takes them out.
import unicode

pub const digits = ascii_set("0123456789")

pub const ordinals: List<Text> = [
  "first", "second", "third", "fourth", "fifth", "sixth", "seventh", "eighth", "ninth", "tenth",
  "eleventh", "twelfth", "thirteenth", "fourteenth", "fifteenth", "sixteenth", "seventeenth",
  "eighteenth", "nineteenth", "twentieth",
]

const numbers: List<Text> = ordinals + [
  "one", "two", "three", "four", "five", "six", "seven", "eight", "nine", "ten", "eleven", "twelve",
  "thirteen", "fourteen", "fifteen", "sixteen", "seventeen", "eighteen", "nineteen", "twenty",
  // These are what's left of "1st" or "2nd" once the digits have gone.
  "st", "nd", "rd", "th",
]

pub fn number_in(text: Str) -> Int? {
  start = try text.bytes.find_in(digits)
  text[start..text.bytes.skip(start, digits)].to_int()
}

// Takes the number off "1. Robots" or "2) Maps".
pub fn unnumbered(item: Str) -> Text {
  rest = item[item.bytes.skip(0, digits)..]
  rest.strip_prefix(". ") else rest.strip_prefix(") ") else item
}

// A heading without its numbers, or the punctuation that comes with them, as in "#1" or "(2)".
// Other signs stay, since they're all that tells "C++ skills" from "C skills".
pub fn without_numbers(heading: Str) -> Text {
  var text = ""
  for letter in unicode.lower(heading).chars {
    is_gap = letter.is_digit() or letter is '(' | ')' | '.' | ':' | '?' | '-' | '_' | ',' | '\u{a0}'
    text.push_char(if is_gap { ' ' } else { letter })
  }

  text.words().list().filter(word => word != "#" and not numbers.has(word)).join(" ")
}
