// Short ways to paste a survey, and to read back what came of it.
import ../rules/cohort { Cohort }
import ../rules/student { Student }
import ./hours
import ./paste { Outcome, Paste }

pub fn pasted(answers: Str, class_list: Str = "", into: Cohort = Cohort()) -> Outcome {
  Paste { answers, class_list }.applied_to(into)
}

pub fn tabbed(headings: [Text], cells: [Text]) -> Text {
  "{headings.join("\t")}\n{cells.join("\t")}"
}

pub fn hours_of(student: Student) -> Text { student.hours.map(hours.week_text) else "unknown" }

// The student in the first row.
pub fn ann_in(outcome: Outcome) -> Student { outcome.cohort.students[0] }

// Ann's hours after a paste of her one row, and how many notes there are.
pub fn reading(headings: Str, cells: Str) -> (Text, Int) {
  outcome = pasted("Name,{headings}\nAnn,{cells}")
  (hours_of(ann_in(outcome)), outcome.notes.size)
}
