// Splits an answer about free hours into its days and times.
import unicode
import ../rules/week { Day }

// Why an answer couldn't be read, in a sentence for the instructor.
pub data Unreadable { reason: Text }

pub type Notation = am | pm | twenty_four_hour | bare
pub data ClockTime { hour: Int, minute: Int = 0, notation: Notation }

pub type Token =
  | days(List<Day>)
  | time(ClockTime)
  | part_of_day(from_hour: Int, to_hour: Int)
  | dash
  // A semicolon or a line break.
  | stop

const letters = ascii_set_where(c => c is 'a'..='z')
const clock_characters = ascii_set("0123456789:.")
const spaces = ascii_set(" ")
const fillers: List<Text> = ["and", "or", "on", "from", "free"]

const respellings = [
  ("–", "-"), ("—", "-"), ("\u{a0}", " "), ("\u{202f}", " "), ("a.m", "am"), ("p.m", "pm"),
  ("all day", "anytime"), ("any time", "anytime"), ("every day", "daily"),
]

pub fn split(answer: Str) -> List<Token> {
  var text = unicode.lower(answer)
  for (written, plain) in respellings { text = text.replace(written, plain) }

  var tokens = List<Token>(), at: Size = 0
  while at < text.size {
    if text[at].is_digit() {
      tokens.push(:time(read_time(text, edit at)))
    } else if letters.has(text[at]) {
      word = text[at..text.bytes.skip(at, letters)]
      if not fillers.has(word) { tokens.push(meaning(word) else fail not_understood(word)) }
      at += word.size
    } else {
      match text[at] {
        '-' => tokens.push(:dash)
        ';' | '\n' => tokens.push(:stop)
        ' ' | '\t' | '\r' | ',' | '.' | ':' | '/' | '&' => {}
        else => fail not_understood(text[at..].cut(' ').0)
      }

      at += 1
    }
  }

  tokens
}

fn not_understood(word: Str) -> Unreadable {
  Unreadable { reason: "“{word}” isn't a day or a time." }
}

// Reads a time such as "9", "14:30" or "2.15 pm", and moves `at` past it.
fn read_time(text: Str, edit at: Size) -> ClockTime {
  written = text[at..text.bytes.skip(at, clock_characters)]
  at += written.size
  digits = (written.strip_suffix(".") else written).replace(".", ":")
  (hours, minutes) = digits.cut(':')
  hour = hours.to_int() else fail not_understood(written)
  minute = (minutes else "00").to_int() else fail not_understood(written)
  if (minutes else "00").size != 2 or minute > 59 or (hour, minute) > (24, 0) {
    fail not_understood(written)
  }

  start = text.bytes.skip(at, spaces)
  suffix = text[start..text.bytes.skip(start, letters)]
  if suffix == "am" or suffix == "pm" {
    if not 1 <= hour <= 12 { fail not_understood("{written}{suffix}") }
    at = start + suffix.size
    return ClockTime { hour, minute, notation: if suffix == "am" { :am } else { :pm } }
  }

  is_certain = hour > 12 or hours.starts_with("0")
  ClockTime { hour, minute, notation: if is_certain { :twenty_four_hour } else { :bare } }
}

// A final "s" is ignored, which covers "Mondays" and "mornings" as well as "Tues".
fn meaning(word: Str) -> Token? {
  match word.strip_suffix("s") else word {
    "m" | "mo" | "mon" | "monday" => :days([0])
    "tu" | "tue" | "tuesday" => :days([1])
    "w" | "wed" | "wednesday" => :days([2])
    "th" | "thu" | "thur" | "thursday" => :days([3])
    "f" | "fr" | "fri" | "friday" => :days([4])
    "sa" | "sat" | "saturday" => :days([5])
    "su" | "sun" | "sunday" => :days([6])
    "mw" => :days([0, 2])
    "mwf" => :days([0, 2, 4])
    "tr" | "tth" | "tuth" => :days([1, 3])
    "weekday" => :days([0, 1, 2, 3, 4])
    "weekend" => :days([5, 6])
    "daily" | "everyday" => :days([0, 1, 2, 3, 4, 5, 6])
    "morning" => :part_of_day(9, 12)
    "afternoon" => :part_of_day(12, 17)
    "evening" => :part_of_day(17, 21)
    "anytime" => :part_of_day(9, 21)
    "noon" => :time(ClockTime { hour: 12, notation: :pm })
    "midnight" => :time(ClockTime { hour: 12, notation: :am })
    "to" | "till" | "until" | "through" => :dash
    else => none
  }
}
