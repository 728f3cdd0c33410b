// A student, and what the survey says about them.
import ./week { Day, Slot, Week }

// A form that collects no addresses writes something else for the email, such as "anonymous".
pub type Address = Text where it.has('@')

pub data Student {
  key id: Int,
  name: Text,
  // This can be any text, so use `address()` to match or export it.
  email: Text = "",
  // This is none if their hours are unknown. A student who is never free has an empty week.
  hours: Week? = none,
  // What they wrote about their hours. The instructor may have corrected `hours` since.
  written_hours: Text = "",
  skills: List<Text> = [],
  // Their favorite comes first.
  topics: List<Text> = [],
  // A team's id is kept here, and not the other way round, so that nobody can be on two teams.
  team: Int? = none,
  // Only the instructor's own hand moves a student who's locked.
  is_locked: Bool = false,
}

pub fn Student.address(self) -> Address? { Address.of(@email) }

pub fn Student.is_unknown(self) -> Bool { @hours is none }

pub spec fn Student.is_free(self, day: Day, slot: Slot) -> Bool {
  @hours is some(hours) and hours.has(day, slot)
}

// Those whose hours are known.
pub fn answered(students: [Student]) -> List<Student> {
  students.filter(student => not student.is_unknown())
}

pub fn without(students: [Student], id: Int) -> List<Student> {
  students.filter(student => student.id != id)
}
