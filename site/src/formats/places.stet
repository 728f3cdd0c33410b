// Reads the places in a grid of topics, such as "2nd" or "First choice".
import unicode
import ./numbering { digits, number_in, ordinals, without_numbers }
import ./parentheses { without_remarks }

// A grid's rows may be the topics, or the places. The plainest place wins, so that "2048 (game)" is
// a topic under "1st".
pub fn place_and_topic(label: Str, cell: Str) -> (Int, Text)? {
  claim if result is some((_, topic)) { topic == label or topic == cell }

  if place_named(cell) is some(place) { return (place, label) }
  if place_named(label) is some(place) { return (place, cell) }
  if place_named(without_remarks(cell)) is some(place) { return (place, label) }
  if place_named(without_remarks(label)) is some(place) { return (place, cell) }
  (try place_among_words(cell), label)
}

// A place in a ranking, if that's all that the text says, as "2nd" or "First choice" does.
fn place_named(text: Str) -> Int? {
  if without_numbers(text) is not "" | "choice" | "preference" | "rank" { return none }
  if number_in(text) is some(place) { return place }
  ordinals.find_where(word => unicode.lower(text).contains(word)).map(at => Int(at) + 1)
}

// The first number in a text such as "1 - most preferred" or "My 2nd pick". It's none if that
// number is inside a word, as in "3D printing" or "COVID-19".
fn place_among_words(text: Str) -> Int? {
  lowered = unicode.lower(text)
  words = unicode.split_where(lowered, letter => {
    not (unicode.is_letter(letter) or letter.is_digit() or letter is '-' | '\'' | '’')
  })

  word = try words.first_where(one => one.bytes.find_in(digits) is not none)
  end = word.bytes.skip(0, digits)
  if word[end..] is "" | "-" | "st" | "nd" | "rd" | "th" { word[..end].to_int() } else { none }
}
