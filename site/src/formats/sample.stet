// A made-up class to try the page with.
import ../rules/cohort { Cohort, Needs }
import ./intake
import ./survey

pub const answers: Str = embed "sample.tsv"

// The first 24 students are on teams of four, as a rough draft with a few things wrong with it.
pub fn draft() -> Cohort {
  var cohort = Cohort()
  cohort.needs = Needs { smallest: 4, largest: 5, skills: ["Coding", "Design", "Writing"] }
  responses = (survey.read_sheet(answers).responses()) catch _ { panic("the sample is readable") }
  _ = intake.add(edit cohort, responses)
  for _ in 0..6 { cohort.add_team() }
  for at in 0..24 {
    cohort.place(cohort.students[at].id, cohort.teams[at / 4].id)
  }

  cohort
}
