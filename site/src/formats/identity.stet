// Tells whose name or email a heading asks for.
//
// There's no end to the ways of asking about someone else, so a heading is about the student only
// if all of its words are known to be harmless. README.md lists them.
import unicode
import ./numbering { unnumbered }
import ./questions { mentions, padded }

// Only the student's own is read. If the page is unsure, the preview says that it's left out.
pub type Whose = own | unsure | anothers

const plain_words: List<Text> = [
  "your", "own", "student", "student's", "what", "what's", "is", "please", "enter",
]

const email_words: List<Text> = [
  "email", "address", "school", "university", "college", "campus", "personal",
]

// "School" isn't one of these, since "School name" is the school's.
const name_words: List<Text> = [
  "name", "full", "first", "given", "last", "family", "surname", "and",
]

const other_people = [
  "partner", "teammate", "team member", "classmate", "friend", "advis", "parent",
]

pub fn whose_email(heading: Str) -> Whose {
  if is_own_email(heading) { return :own }
  if is_about_others(heading) { :anothers } else { :unsure }
}

pub fn whose_name(heading: Str) -> Whose {
  if is_own_name(heading) { return :own }
  is_about_teams = mentions(padded(heading), ["team", "group", "partner", "project"])
  if is_about_teams or is_about_others(heading) { :anothers } else { :unsure }
}

// "Your email (for teammates)" speaks of others, but may still be the student's own.
fn is_about_others(heading: Str) -> Bool {
  text = padded(heading)
  mentions(text, other_people) and not mentions(text, ["your email", "your e-mail", "your name"])
}

pub fn is_own_email(heading: Str) -> Bool { has_only(words_in(heading), email_words) }

pub fn is_own_name(heading: Str) -> Bool { has_only(words_in(heading), name_words) }

fn has_only(words: [Text], allowed: [Text]) -> Bool {
  words.all(word => plain_words.has(word) or allowed.has(word))
}

// A number counts as a word, since "Email 2" may be a partner's, unless it's the question's own.
pub fn words_in(heading: Str) -> List<Text> {
  text = unicode.lower(unnumbered(heading)).replace("’", "'").replace("e-mail", "email")
  parts = unicode.split_where(text, letter => {
    not (unicode.is_letter(letter) or unicode.is_digit(letter) or letter == '\'')
  })

  parts.filter(part => not part.is_empty()).map(word => Text(word))
}
