// What a paste would do to a class, which is shown before it's done.
import ../rules/cohort { Cohort }
import ./columns { Column }
import ./intake
import ./rivals { Choices }
import ./survey

pub data Paste { answers: Text = "", class_list: Text = "", choices: Choices = Choices {} }

// If there's a problem, `cohort` is the class as it was.
pub data Outcome {
  cohort: Cohort,
  columns: List<Column> = [],
  notes: List<Text> = [],
  problem: Text? = none,
}

pub fn Paste.applied_to(self, take cohort: Cohort) -> Outcome {
  sheet = survey.read_sheet(@answers, choices: @choices) catch problem {
    return Outcome { cohort, problem: problem.message }
  }

  responses = sheet.responses() catch problem {
    return Outcome { cohort, columns: sheet.columns, problem: problem.message }
  }

  var outcome = Outcome { cohort, columns: sheet.columns }
  if not responses.is_empty() and not sheet.columns.any(column => column.purpose == :hours) {
    outcome.notes.push("No column is being read as free hours.")
  }

  for at in sheet.slots_in_doubt {
    heading = sheet.columns[at].heading
    outcome.notes.push(
      "Add am or pm to the heading “{heading}”. Until then, whoever ticked it is marked unknown."
    )
  }

  outcome.notes += intake.add(edit outcome.cohort, responses)
  outcome.notes += intake.add(edit outcome.cohort, survey.read_class_list(@class_list))
  outcome
}
