import ../formats/sample
import ./cohort { Team }
import ./helpers { Few, Sketch, cohort_of, names, person, sketched }
import ./standing

fn arrange(cohort: Cohort, seed: Int = 1, tries: Int = 1_000_000) -> Cohort {
  var search = Search(cohort, seed)
  search.advance(tries)
  search.arranged()
}

test "the number of teams is kept if it fits, and otherwise aims for a middling size" {
  expect team_count(24, Needs {}, 0) == 6 and team_count(24, Needs {}, 8) == 8
  expect team_count(24, Needs {}, 9) == 6 and team_count(2, Needs {}, 0) == 1
  expect team_count(13, Needs { smallest: 4, largest: 4 }, 0) == 3
}

test "in the sample class, every team ends up ready but for the two who are unknown" {
  teams = standing.of_all(arrange(sample.draft(), seed: each(1..4)))
  expect teams.count(team => team.is_ready()) == 4
  expect teams.count(team => team.outlook == :waiting and team.missing_skills.is_empty()) == 2
}

test "a team whose topic was chosen gets the students who want it" {
  bees = ["Ann", "Bo"].map(name => person(name, 9, 12, topics: ["Bees"]))
  maps = ["Cy", "Di"].map(name => person(name, 9, 12, topics: ["Maps"]))
  var cohort = cohort_of([bees, maps])
  cohort.revise_team(Team { id: 1, chosen_topic: "Maps" })
  expect names(arrange(cohort).members(1)) == "Cy Di"
}

test "everyone is placed, within size wherever that's possible" (
  sketches: List<Sketch>,
  smallest: Few,
) {
  before = sketched(sketches, smallest)
  after = arrange(before, tries: 30)
  expect names(after.students) == names(before.students) and after.unplaced().is_empty()
  for count in 1..=before.students.size {
    if count * before.needs.smallest <= before.students.size <= count * before.needs.largest {
      expect standing.of_all(after).all(team => team.fit == :right)
    }
  }
}
