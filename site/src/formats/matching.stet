// Finds the student who gave a response.
import unicode
import ../rules/cohort { Cohort }
import ../rules/student { Student }
import ./survey { Response }

// An email address settles who someone is. A name only counts where there aren't two to compare.
pub fn matches(cohort: Cohort, response: Response) -> List<Student> {
  claim every one in result { cohort.students.has(one) and is_match(one, response) }
  claim if result.size > 1 {
    result[0].id != result[1].id and fits_several(response, cohort.students)
  }

  // A match is only passed over for someone who has the row's address.
  spec is_address_known = any one in cohort.students { shares_address(one, response) }
  claim every one in cohort.students {
    result.has(one)
      == (shares_address(one, response) or (is_match(one, response) and not is_address_known))
  }

  if response.email is some(email) {
    by_email =
      cohort.students.filter(one => one.address() is some(own) and own.equals_no_case_ascii(email))
    if not by_email.is_empty() { return by_email }
  }

  name = name_key(response.name)
  cohort.students.filter(
    one => (response.email is none or one.address() is none) and name_key(one.name) == name
  )
}

// Whether the row has a new address, and there are hours under its name alone that could as well
// belong to a namesake with another address. Either may be in the class or among the rows.
pub fn could_be_mistaken(cohort: Cohort, row: Response, rows: [Response]) -> Bool {
  email = row.email else return false
  if cohort.students.any(one => one.email.equals_no_case_ascii(email)) { return false }
  name = name_key(row.name)
  has_hours_by_name = rows.any(
    one => one.email is none and one.hours is not none and name_key(one.name) == name
  )
    or cohort.students.any(
      one => one.address() is none and not one.is_unknown() and name_key(one.name) == name
    )
  if not has_hours_by_name { return false }
  addresses = rows.filter(one => name_key(one.name) == name).filter_map(one => one.email)
    + cohort.students.filter(one => name_key(one.name) == name).filter_map(one => one.address())
  addresses.any(other => not other.equals_no_case_ascii(email))
}

// The names that are on several rows, of which one has no address to tell it from the others.
pub fn repeated_names(rows: [Response]) -> List<Text> {
  claim result.is_empty() == namesakes_have_addresses(rows)

  keys = rows.map(row => name_key(row.name))
  var found = Map<Text, Text>()
  for at, row in rows {
    invariant found.is_empty()
      == every i in 0..at { not is_repeated(keys, i) or rows[i].email is not none }

    if row.email is none and is_repeated(keys, at) { found[keys[at]] = row.name }
  }

  found.values()
}

fn is_repeated(keys: [Text], at: Size) -> Bool {
  require at < keys.size
  claim result == any i, other in keys { i != at and other == keys[at] }

  keys[..at].has(keys[at]) or keys[at + 1..].has(keys[at])
}

pub spec fn namesakes_have_addresses(rows: [Response]) -> Bool {
  every i, row in rows {
    every j, other in rows {
      i == j or name_key(row.name) != name_key(other.name) or row.email is not none
    }
  }
}

// Whether two rows with one name both point to this student, without an address in common.
pub spec fn merges_namesakes(student: Student, rows: [Response]) -> Bool {
  any i, row in rows {
    any j, other in rows {
      i != j
        and name_key(row.name) == name_key(other.name)
        and identifies(row, student)
        and identifies(other, student)
        and not (shares_address(student, row) and shares_address(student, other))
    }
  }
}

// Those who have hours, and the same name as a newcomer.
pub fn namesakes_with_hours(students: [Student], newcomers: [Student]) -> List<Student> {
  claim every one in students {
    result.has(one)
      == (one.hours is not none
        and any other in newcomers { name_key(other.name) == name_key(one.name) })
  }

  names = newcomers.map(one => name_key(one.name))
  students.filter(one => not one.is_unknown() and names.has(name_key(one.name)))
}

// A class list often has "Lee, Ann" for the student who calls herself "Ann Lee".
fn name_key(name: Str) -> Text {
  (family, given) = name.cut(',')
  unicode.name_key(unicode.words("{given else ""} {family}").join(" "))
}

// Whether the row could go to this student.
pub spec fn is_match(student: Student, row: Response) -> Bool {
  shares_address(student, row)
    or (shares_name(student, row) and (row.email is none or not student.email.has('@')))
}

// Whether the student has the row's address, or its name if it has none. That's so of whoever a row
// has gone to, and no later row changes it.
pub spec fn identifies(row: Response, student: Student) -> Bool {
  if row.email is none { shares_name(student, row) } else { shares_address(student, row) }
}

// Whether two students match the row equally well.
pub spec fn fits_several(row: Response, students: [Student]) -> Bool {
  any one in students {
    any other in students { match_alike(one, other, row) }
  }
}

spec fn match_alike(one: Student, other: Student, row: Response) -> Bool {
  one.id != other.id
    and is_match(one, row)
    and is_match(other, row)
    and shares_address(one, row) == shares_address(other, row)
}

spec fn shares_name(student: Student, row: Response) -> Bool {
  name_key(student.name) == name_key(row.name)
}

pub spec fn shares_address(student: Student, row: Response) -> Bool {
  student.email.has('@') and row.email is some(email) and student.email.equals_no_case_ascii(email)
}
