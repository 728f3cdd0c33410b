// What a student wrote about their hours, as it's saved with them and shown in their dialog.
//
// All that tells a correction is that their hours differ from those that this text gives. So an
// answer that gave none, for a reason that its own words don't show, is saved with a mark. Saved
// classes have these marks, so they can't be reworded.
import ../rules/student { Student }
import ../rules/week { Week }
import ./hours

const doubt_mark = " (a slot needs am or pm)"

// Shows a cell that gave no hours beside the heading or the label that it was under.
pub fn marked_under(cell: Str, heading: Str) -> Text { "{cell} [{heading}]" }

pub fn marked_in_doubt(wording: Str) -> Text { wording + doubt_mark }

// A text with either mark gives no hours, whatever its words say.
pub fn gives(written: Str) -> Week? {
  claim result is none or result == hours.if_readable(written)
  claim written.has('[') or written.ends_with(doubt_mark) or result == hours.if_readable(written)

  if written.has('[') or written.ends_with(doubt_mark) { none } else { hours.if_readable(written) }
}

pub fn is_corrected(student: Student) -> Bool { student.hours != gives(student.written_hours) }

// Whether the student wrote this, with or without the mark of doubt.
pub fn wrote(student: Student, wording: Str) -> Bool {
  claim result
    == (student.written_hours == wording or student.written_hours == wording + doubt_mark)

  rest = student.written_hours.strip_prefix(wording) else return false
  rest == "" or rest == doubt_mark
}
