// Reads a class list, which has a name on each line, perhaps with an email address.
import unicode
import ../rules/student { Address }
import ./survey { Response }

pub fn read(text: Str) -> List<Response> {
  claim every response in result { response.hours is none }

  var found = List<Response>()
  for line in text.lines() {
    email = addresses_in(line).first()
    name = name_in(line)
    if not name.is_empty() or email is not none {
      found.push(Response { name: if name.is_empty() { email else "" } else { name }, email })
    }
  }

  found
}

// A note for each line that may have more than one student on it.
pub fn notes_on(text: Str) -> List<Text> {
  var notes = List<Text>()
  for at, line in text.lines() {
    count = addresses_in(line).size
    if count > 1 {
      notes.push(
        "Line {at + 1} of the class list has {count} emails, and only the first is read. Give each student a line."
      )
    }
  }

  notes
}

fn addresses_in(line: Str) -> List<Address> {
  words = unicode.split_where(line, letter => {
    letter.is_space() or letter is '<' | '>' | '(' | ')' | '[' | ']' | ',' | ';' | '"'
  })

  words.filter_map(word => Address.of(word))
}

// Drops the addresses and the punctuation round them, and keeps the comma in "Lee, Ann".
fn name_in(line: Str) -> Text {
  var rest: Text = line.replace(";", ",")

  // The longest go first, since one may lie within another.
  for address in addresses_in(line).sorted_by(one => -one.size) { rest = rest.replace(address, "") }
  for leftover in ["<", ">", "()", "[]"] { rest = rest.replace(leftover, " ") }
  parts = rest.split(',').list().map(part => unicode.words(unquoted(part.trim())).join(" "))
  parts.filter(part => not part.is_empty()).join(", ")
}

// Drops the quotes of a cell, which a comma may have cut in two, and keeps those of a nickname.
fn unquoted(part: Str) -> Text {
  is_cut = part.bytes.count(byte => byte == '"') % 2 == 1
  is_whole = part.starts_with(`"`) and part.ends_with(`"`)
  if is_cut or is_whole { part.replace(`"`, "") } else { part }
}
