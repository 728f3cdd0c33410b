// Tells which headings ask for the student's own name or email.
//
// There's no end to the ways of asking about someone else, so a heading counts only if all of its
// words are known to be harmless. README.md lists them.
import unicode
import ./numbering { unnumbered }

const plain_words: List<Text> = [
  "your", "own", "student", "student's", "what", "what's", "is", "please", "enter",
]

const email_words: List<Text> = [
  "email", "address", "school", "university", "college", "campus", "personal",
]

// "School" isn't one of these, since "School name" is the school's.
const name_words: List<Text> = [
  "name", "full", "first", "given", "last", "family", "surname", "and",
]

pub fn is_own_email(heading: Str) -> Bool { has_only(words_in(heading), email_words) }

pub fn is_own_name(heading: Str) -> Bool { has_only(words_in(heading), name_words) }

fn has_only(words: [Text], allowed: [Text]) -> Bool {
  words.all(word => plain_words.has(word) or allowed.has(word))
}

// A number counts as a word, since "Email 2" may be a partner's, unless it's the question's own.
pub fn words_in(heading: Str) -> List<Text> {
  text = unicode.lower(unnumbered(heading)).replace("’", "'").replace("e-mail", "email")
  parts = unicode.split_where(text, letter => {
    not (unicode.is_letter(letter) or unicode.is_digit(letter) or letter == '\'')
  })

  parts.filter(part => not part.is_empty()).map(word => Text(word))
}
