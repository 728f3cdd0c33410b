// Puts a student's name together from one row's answers.
import ./answer { Answer }
import ./columns { Column }
import ./identity

// A column that was set to Name by hand is joined on where it stands, whatever its heading says.
type Part = whole | first | last | by_hand

data Piece { part: Part, text: Text }

// `asked` has all the columns of names, even those that this row left blank.
pub fn name_from(answers: [Answer], asked: [Column]) -> Text {
  var pieces = leftmost_pieces(answers, asked)
  is_whole = whole_name_counts(pieces)
  pieces.retain(piece => piece.part == :by_hand or (piece.part == :whole) == is_whole)

  // A first name changes places with a last name that stands before it.
  if pieces.find_where(piece => piece.part == :first) is some(first)
      and pieces.find_where(piece => piece.part == :last) is some(last)
      and last < first {
    pieces.swap(first, last)
  }

  pieces.map(piece => piece.text).join(" ")
}

// The leftmost answer for each part of the name, and all that were set by hand.
fn leftmost_pieces(answers: [Answer], asked: [Column]) -> List<Piece> {
  var pieces = List<Piece>()
  for answer in answers {
    part = part_in(answer.column, asked)
    if part == :by_hand or not pieces.any(piece => piece.part == part) {
      pieces.push(Piece { part, text: answer.text })
    }
  }

  pieces
}

// A first and a last name together are as good as a whole one, so the leftmost wins. Either half
// alone only counts if there's no whole name.
fn whole_name_counts(pieces: [Piece]) -> Bool {
  parts = pieces.map(piece => piece.part).filter(part => part != :by_hand)
  if parts.has(:first) and parts.has(:last) { parts[0] == :whole } else { parts.has(:whole) }
}

// "Name" is the first name if the form asks for a last name, and for no other first one.
fn part_in(column: Column, asked: [Column]) -> Part {
  if column.is_set_by_hand { return :by_hand }
  if part_named(column.heading) is some(part) { return part }
  named = asked.filter_map(other => part_named(other.heading))
  if named.has(:last) and not named.has(:first) { :first } else { :whole }
}

// This is none for a heading that's just "Name", which may ask for the whole name or for the first.
fn part_named(heading: Str) -> Part? {
  words = identity.words_in(heading)
  says_first = words.any(word => word is "first" | "given")
  says_last = words.any(word => word is "last" | "family" | "surname")
  match (says_first, says_last) {
    (true, true) => :whole
    _ if words.has("and") => :whole
    (true, false) => :first
    (false, true) => :last
    (false, false) => if words.has("full") { :whole } else { none }
  }
}
