// What a paste would do to a class, which is shown before it's done.
import ../rules/cohort { Cohort }
import ../rules/ratings { Ticks }
import ./class_list
import ./columns { Column }
import ./intake
import ./matching { fits_several, identifies }
import ./notes
import ./rivals { Choices }
import ./survey { Problem, Response }

pub data Paste { answers: Text = "", class_list: Text = "", choices: Choices = Choices {} }

// If there's a problem, `cohort` is the class as it was.
pub data Outcome {
  cohort: Cohort,
  columns: List<Column> = [],
  // Each different answer in the grids of skills that are read.
  ratings: List<Text> = [],
  notes: List<Text> = [],
  problem: Text? = none,
}

// The survey's rows as they're read, which is where the claims of a paste begin.
spec fn Paste.rows(self, saved: Ticks) -> List<Response> fails Problem {
  survey.read_sheet(@answers, choices: @choices_over(saved)).responses()
}

// A paste only keeps the ticks that she has changed in it, and the rest are the class's.
fn Paste.choices_over(self, saved: Ticks) -> Choices {
  Choices { ..@choices, ticks: @choices.ticks.over(saved) }
}

pub fn Paste.applied_to(self, take cohort: Cohort) -> Outcome {
  spec before = old cohort.students
  spec saved = old cohort.ticks
  spec listed = class_list.read(@class_list)
  claim if @rows(saved) returns _ and matching.namesakes_have_addresses(listed) {
    result.problem is none
  } else {
    result.problem is not none and identical(result.cohort, old cohort)
  }

  claim if @rows(saved) returns rows {
    intake.leaves_others_alone(before, result.cohort.students, rows + listed)
  }

  claim result.cohort.teams == old cohort.teams and result.cohort.needs == old cohort.needs
  claim result.cohort.pairs == old cohort.pairs
  claim if result.problem is none { result.cohort.ticks == @choices.ticks.over(saved) }

  // Hours only ever come from the survey's rows, and never from the class list.
  claim if @rows(saved) returns rows {
    intake.invents_no_hours(before, result.cohort.students, rows)
      and (result.problem is not none
        or intake.takes_every_row(before, result.cohort.students, rows))
  }

  // Everyone on the class list is in the class, and a newcomer who gave no hours is unknown.
  claim if result.problem is none {
    intake.takes_every_row(before, result.cohort.students, listed)
  }

  claim if @rows(saved) returns rows {
    every i, student in result.cohort.students {
      i < before.size
        or student.hours is none
        or any row in rows { row.hours is not none and identifies(row, student) }
    }
  }

  // So is anyone whose last answer can't be read, unless the instructor has corrected that answer.
  claim if result.problem is none and @rows(saved) returns rows {
    every at, row in rows {
      if row.hours is some(answer)
          and answer.reading is :unknown(_)
          and not fits_several(row, result.cohort.students) {
        any student in result.cohort.students {
          identifies(row, student)
            and (student.hours is none
              or (any was in before { was.id == student.id and intake.has_correction_of(was, row) })
              or any later in at + 1..rows.size {
                rows[later].hours is not none and identifies(rows[later], student)
              })
        }
      }
    }
  }

  // No student stands for two namesakes on the class list, unless those share an address.
  claim if result.problem is none {
    every student in result.cohort.students { not matching.merges_namesakes(student, listed) }
  }

  choices = @choices_over(cohort.ticks)
  sheet = survey.read_sheet(@answers, choices: choices) catch problem {
    return Outcome { cohort, problem: problem.message }
  }

  (responses, enrolled) = (
    sheet.responses(),
    class_list.read_or_refuse(@class_list),
  ) catch problem {
    return Outcome {
      cohort,
      columns: sheet.columns,
      notes: notes.on_refusal(sheet),
      problem: problem.message,
    }
  }

  earlier = copy cohort.students
  cohort.ticks = choices.ticks
  in_survey = intake.add(edit cohort, responses, later: enrolled)
  spec surveyed = cohort.students
  on_list = intake.add(edit cohort, enrolled)
  proof intake.blank_rows_keep_answers(before, surveyed, cohort.students, responses, listed)

  Outcome {
    notes: notes.on_paste(sheet, responses, @class_list, in_survey + on_list, earlier, cohort),
    cohort,
    columns: sheet.columns,
    ratings: sheet.ratings(),
  }
}
