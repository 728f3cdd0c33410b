// Reads a class list, which has a name on each line, perhaps with an email address.
import unicode
import ../rules/student { Address }
import ../rules/words { listed }
import ./matching
import ./survey { Problem, Response }

pub fn read(text: Str) -> List<Response> {
  claim every response in result { response.hours is none }

  var found = List<Response>()
  for line in text.lines() {
    email = addresses_in(line).first()
    name = name_in(line)
    if not name.is_empty() or email is not none {
      found.push(Response { name: if name.is_empty() { email else "" } else { name }, email })
    }
  }

  found
}

// Without addresses, nothing says whether two lines with one name are one student or two.
pub fn read_or_refuse(text: Str) -> List<Response> {
  claim succeeds == matching.namesakes_have_addresses(read(text))
  claim if succeeds { result == read(text) }

  lines = read(text)
  repeated = matching.repeated_names(lines)
  if not repeated.is_empty() {
    fail Problem {
      message: "The class list has {listed(repeated)} on more than one line. Add an email address to each of those lines, or remove a line.",
    }
  }

  lines
}

pub fn addresses_in(line: Str) -> List<Address> {
  words = unicode.split_where(line, letter => {
    letter.is_space() or letter is '<' | '>' | '(' | ')' | '[' | ']' | ',' | ';' | '"'
  })

  words.filter_map(word => Address.of(word))
}

// Drops the addresses and the punctuation round them, and keeps the comma in "Lee, Ann".
fn name_in(line: Str) -> Text {
  var rest: Text = line.replace(";", ",")

  // The longest go first, since one may lie within another.
  for address in addresses_in(line).sorted_by(one => -one.size) { rest = rest.replace(address, "") }
  for leftover in ["<", ">", "()", "[]"] { rest = rest.replace(leftover, " ") }
  parts = rest.split(',').list().map(part => unicode.words(unquoted(part.trim())).join(" "))
  parts.filter(part => not part.is_empty()).join(", ")
}

// Drops the quotes of a cell, which a comma may have cut in two, and keeps those of a nickname.
fn unquoted(part: Str) -> Text {
  is_cut = part.bytes.count(byte => byte == '"') % 2 == 1
  is_whole = part.starts_with(`"`) and part.ends_with(`"`)
  if is_cut or is_whole { part.replace(`"`, "") } else { part }
}
