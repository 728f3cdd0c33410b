// Tells which of a survey's columns are parts of one question, and reads the numbers in them.
import unicode
import ./hours_tokens

// Columns are one question just when their headings give equal values.
pub type Question = days | grid(wording: Text) | plain(wording: Text)

pub fn of(heading: Str) -> Question {
  if names_days(heading) { return :days }
  match grid_parts(heading) {
    some((title, _)) => :grid(wording(title))
    none => :plain(wording(heading))
  }
}

pub fn names_days(text: Str) -> Bool {
  tokens = hours_tokens.split(text) catch _ { return false }
  tokens is [:days(_)]
}

// A form's grid question has a column for each of its rows, with a heading such as "When are you
// free? [Monday]". These are the grid's title and that row's label.
pub fn grid_parts(heading: Str) -> (Text, Text)? {
  (title, inside) = heading.cut_last('[')
  (title.trim(), try (try inside).strip_suffix("]"))
}

const digits = ascii_set("0123456789")

const ordinals: List<Text> = [
  "first", "second", "third", "fourth", "fifth", "sixth", "seventh", "eighth", "ninth", "tenth",
  "eleventh", "twelfth", "thirteenth", "fourteenth", "fifteenth", "sixteenth", "seventeenth",
  "eighteenth", "nineteenth", "twentieth",
]

const numbers: List<Text> = ordinals + [
  "one", "two", "three", "four", "five", "six", "seven", "eight", "nine", "ten", "eleven", "twelve",
  "thirteen", "fourteen", "fifteen", "sixteen", "seventeen", "eighteen", "nineteen", "twenty",
  // These are what's left of "1st" or "2nd" once the digits have gone.
  "st", "nd", "rd", "th",
]

pub fn number_in(text: Str) -> Int? {
  start = try text.bytes.find_in(digits)
  text[start..text.bytes.skip(start, digits)].to_int()
}

// Takes the number off "1. Robots" or "2) Maps".
pub fn unnumbered(item: Str) -> Text {
  rest = item[item.bytes.skip(0, digits)..]
  rest.strip_prefix(". ") else rest.strip_prefix(") ") else item
}

// A place in a ranking, if that's all that the text says, as "2nd" or "First choice" does.
pub fn place_named(text: Str) -> Int? {
  if wording(text) is not "" | "choice" | "preference" | "rank" { return none }
  if number_in(text) is some(place) { return place }
  ordinals.find_where(word => unicode.lower(text).contains(word)).map(at => Int(at) + 1)
}

// The first number in a text such as "1 - most preferred" or "My 2nd pick". It's none if that
// number is inside a word, as in "3D printing" or "COVID-19".
pub fn place_among_words(text: Str) -> Int? {
  lowered = unicode.lower(text)
  words = unicode.split_where(lowered, letter => {
    not (unicode.is_letter(letter) or letter.is_digit() or letter is '-' | '\'' | '’')
  })

  word = try words.first_where(one => one.bytes.find_in(digits) is not none)
  end = word.bytes.skip(0, digits)
  if word[end..] is "" | "-" | "st" | "nd" | "rd" | "th" { word[..end].to_int() } else { none }
}

// Drops what's in parentheses. One that's never closed stays, as in a list.
pub fn without_remarks(text: Str) -> Text {
  var kept = List<Char>(), starts = List<Int>()
  for letter in text.chars {
    if letter == '(' { starts.push(kept.size) }
    kept.push(letter)
    if letter == ')' { kept.truncate(starts.pop() else continue) }
  }

  kept.map(letter => "{letter}").join("")
}

// A heading without its numbers, or the punctuation that comes with them, as in "#1" or "(2)".
// Other signs stay, since they're all that tells "C++ skills" from "C skills".
fn wording(heading: Str) -> Text {
  var text = ""
  for letter in unicode.lower(heading).chars {
    is_gap = letter.is_digit() or letter is '(' | ')' | '.' | ':' | '?' | '-' | '_' | ',' | '\u{a0}'
    text.push_char(if is_gap { ' ' } else { letter })
  }

  text.words().list().filter(word => word != "#" and not numbers.has(word)).join(" ")
}
