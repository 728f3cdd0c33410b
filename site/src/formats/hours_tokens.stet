// Splits an answer about free hours into its days and times.
import unicode
import ../rules/week { Day }

// Why an answer couldn't be read, in a sentence for the instructor.
pub data Unreadable { reason: Text }

pub type Notation = am | pm | twenty_four_hour | bare

// Only `is_word` tells "midnight" from "12am", which people also write for noon.
pub data ClockTime { hour: Int, minute: Int = 0, notation: Notation, is_word: Bool = false }

pub fn ClockTime.is_12am(self) -> Bool { self == ClockTime { hour: 12, notation: :am } }

pub type Token =
  | days(List<Day>)
  | time(ClockTime)
  | part_of_day(from_hour: Int, to_hour: Int)
  | dash
  // A semicolon or a line break.
  | stop

// A token, or the punctuation between tokens. A word such as "and" counts as a comma.
type Piece = token(Token) | hyphen | until | comma | colon

const letters = ascii_set_where(c => c is 'a'..='z')
const clock_characters = ascii_set("0123456789:.")
const spaces = ascii_set(" ")

const respellings = [
  ("–", "-"), ("—", "-"), ("\u{a0}", " "), ("\u{202f}", " "), ("a.m", "am"), ("p.m", "pm"),
  ("all day", "anytime"), ("any time", "anytime"), ("every day", "daily"),
]

pub fn split(answer: Str) -> List<Token> {
  pieces = pieces_of(answer)
  check_punctuation(pieces)
  pieces.filter_map(piece => match piece {
    :token(token) => some(token)
    :hyphen | :until => some(Token.dash)
    :comma | :colon => none
  })
}

fn pieces_of(answer: Str) -> List<Piece> {
  var text = unicode.lower(answer)
  for (written, plain) in respellings { text = text.replace(written, plain) }

  var pieces = List<Piece>(), at: Size = 0
  while at < text.size {
    if text[at].is_digit() {
      pieces.push(:token(:time(read_time(text, edit at))))
    } else if letters.has(text[at]) {
      word = text[at..text.bytes.skip(at, letters)]
      match word {
        "and" | "or" => pieces.push(:comma)
        "to" | "till" | "until" | "through" => pieces.push(:until)
        "on" | "from" | "free" => {}
        else => pieces.push(:token(meaning(word) else fail not_understood(word)))
      }

      at += word.size
    } else {
      match text[at] {
        '-' => pieces.push(:hyphen)
        ';' | '\n' => pieces.push(:token(:stop))
        ',' | '/' | '&' => pieces.push(:comma)
        ':' => pieces.push(:colon)
        ' ' | '\t' | '\r' | '.' => {}
        // A grid's cell that doesn't complete its label is shown with that label in brackets.
        '[' => fail Unreadable { reason: "The answer doesn't fit with “{text[at..].cut(']').0}]”." }
        else => fail not_understood(text[at..].cut(' ').0)
      }

      at += 1
    }

    // A full stop after a day may only be there to shorten it.
    if text[at - 1] == '.' and pieces.last() is some(:token(:time(_) | :part_of_day(_, _))) {
      pieces.push(:comma)
    }
  }

  pieces
}

// Refuses an answer whose tokens would say something else without its punctuation.
fn check_punctuation(pieces: [Piece]) {
  var phrase_start: Size = 0
  for at in 0..pieces.size {
    match pieces[at..] {
      // "Mon until evening" isn't "Mon - evening", and nor is "Mon until 2-3" an hour.
      [:until, :token(:part_of_day(_, _)), ..] => fail incomplete()
      [:until, :token(:time(_)), :hyphen, ..] => fail incomplete()

      // A day that's left blank, as in "Mon: , Tue: 2-4", doesn't share the next one's times.
      [:colon | :hyphen, :comma, ..] => fail incomplete()
      [:token(:days(_)), :colon, :token(:days(_)), ..] => fail incomplete()
      [:colon, :hyphen, :token(:days(_)), ..] => fail incomplete()

      // In "Mon 9-11, 2-4 on Tue, Fri 1-2", the 2-4 isn't Monday's.
      [:token(:days(_)), :comma, ..] => {
        if pieces[phrase_start] is :token(:time(_) | :part_of_day(_, _)) { fail backward() }
      }
      [:comma | :token(:stop), ..] => phrase_start = at + 1
      else => {}
    }
  }
}

pub fn incomplete() -> Unreadable {
  Unreadable { reason: "Give each day a start and an end, as in “Mon 2-4”." }
}

pub fn backward() -> Unreadable {
  Unreadable { reason: "Put a day before its times, as in “Mon 2-4”." }
}

fn not_understood(word: Str) -> Unreadable {
  Unreadable { reason: "“{word}” isn't a day or a time." }
}

// Reads a time such as "9", "14:30" or "2.15 pm", and moves `at` past it.
fn read_time(text: Str, edit at: Size) -> ClockTime {
  written = text[at..text.bytes.skip(at, clock_characters)]
  at += written.size
  digits = (written.strip_suffix(".") else written).replace(".", ":")
  (hours, minutes) = digits.cut(':')
  hour = hours.to_int() else fail not_understood(written)
  minute = (minutes else "00").to_int() else fail not_understood(written)
  if (minutes else "00").size != 2 or minute > 59 or (hour, minute) > (24, 0) {
    fail not_understood(written)
  }

  start = text.bytes.skip(at, spaces)
  suffix = text[start..text.bytes.skip(start, letters)]
  if suffix == "am" or suffix == "pm" {
    if not 1 <= hour <= 12 { fail not_understood("{written}{suffix}") }
    at = start + suffix.size
    return ClockTime { hour, minute, notation: if suffix == "am" { :am } else { :pm } }
  }

  is_certain = hour > 12 or hours.starts_with("0")
  ClockTime { hour, minute, notation: if is_certain { :twenty_four_hour } else { :bare } }
}

// A final "s" is ignored, which covers "Mondays" and "mornings" as well as "Tues".
fn meaning(word: Str) -> Token? {
  match word.strip_suffix("s") else word {
    "m" | "mo" | "mon" | "monday" => :days([0])
    "tu" | "tue" | "tuesday" => :days([1])
    "w" | "wed" | "wednesday" => :days([2])
    "th" | "thu" | "thur" | "thursday" => :days([3])
    "f" | "fr" | "fri" | "friday" => :days([4])
    "sa" | "sat" | "saturday" => :days([5])
    "su" | "sun" | "sunday" => :days([6])
    "mw" => :days([0, 2])
    "mwf" => :days([0, 2, 4])
    "tr" | "tth" | "tuth" => :days([1, 3])
    "weekday" => :days([0, 1, 2, 3, 4])
    "weekend" => :days([5, 6])
    "daily" | "everyday" => :days([0, 1, 2, 3, 4, 5, 6])
    "morning" => :part_of_day(9, 12)
    "afternoon" => :part_of_day(12, 17)
    "evening" => :part_of_day(17, 21)
    "anytime" => :part_of_day(9, 21)
    "noon" => :time(ClockTime { hour: 12, notation: :pm })
    "midnight" => :time(ClockTime { hour: 12, notation: :am, is_word: true })
    else => none
  }
}
