import ../rules/student { Student }
import ../rules/words { distinct }
import ./helpers { correction, hours_of }
import ./hours

// The two Als are only told apart by their addresses.
table Pupil | in_survey: Str | on_list: Str {
  ann       | "Ann Lee,"     | "Lee, Ann"
  bo        | "bo,anonymous" | "Bo <bo@x.edu>"
  al        | "Al,al@x.edu"  | "Al <AL@x.edu>"
  other_al  | "Al,al2@x.edu" | "al2@x.edu"
}

// A row's cells in a grid of 6-8 and 8-10, and the hours that they give.
table Reply  | cells: Str   | gives: Str {
  skipped    | ","          | "unknown"
  monday     | "Mon,"       | "Mon 6–8 pm"
  friday     | "Fri,No"     | "Fri 6–8 pm"
  busy       | "No,No"      | "none"
  unreadable | "Mon maybe," | "unknown"
  in_doubt   | "Mon,Tue"    | "unknown"
}

type Step = paste(List<(Pupil, Reply)>, List<Pupil>) | correct(Pupil)
type Steps = List<Step> where it.size <= 6

data Expected { reply: Reply = :skipped, is_corrected: Bool = false }

test "after any pastes and corrections, each student has their last answer's hours" (steps: Steps) {
  var cohort = Cohort(), model = Map<Pupil, Expected>()
  for step in steps {
    match step {
      :paste(rows, listed) => {
        lines = rows.map(((pupil, reply)) => "\n{pupil.in_survey},{reply.cells}")
        draft = Paste {
          answers: "Name,Email,Free [6-8],Free [8-10]{lines.join("")}",
          class_list: listed.map(pupil => pupil.on_list).join("\n"),
        }

        // Ann's line has no address, so a repeat of it has to be removed.
        var outcome = draft.applied_to(cohort)
        if listed.count(pupil => pupil == :ann) > 1 {
          expect outcome.problem is not none and outcome.cohort == cohort
          class_list = distinct(listed).map(pupil => pupil.on_list).join("\n")
          outcome = Paste { ..draft, class_list }.applied_to(cohort)
        }

        cohort = outcome.cohort

        before = copy model
        for (pupil, reply) in rows + listed.map(pupil => (pupil, Reply.skipped)) {
          if reply == :skipped and model.has(pupil) { continue }
          is_corrected = before.get(pupil) == Expected { reply, is_corrected: true }
          model[pupil] = Expected { reply, is_corrected }
        }

        // She's told whenever an answer that she pasted is overruled.
        expect outcome.notes.any(note => note.contains("kept as your corrections"))
          == rows.any(((pupil, reply)) => reply != :skipped and model[pupil].is_corrected)
      }
      :correct(pupil) => {
        at = model.keys().find(pupil) else continue
        cohort.revise(Student { ..cohort.students[at], hours: hours.parse(correction) })
        model[pupil].is_corrected = true
      }
    }

    expect cohort.students.map(hours_of) == model.values()
      .map(one => Text(if one.is_corrected { correction } else { one.reply.gives }))
  }
}
