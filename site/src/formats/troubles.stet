// Says what's wrong with a team, for its card and for the instructor's spreadsheet, and why a
// class can't be arranged.
import ../rules/breaches { Breach }
import ../rules/cohort { Cohort, team_name }
import ../rules/deadlocks { Deadlock }
import ../rules/pairs { Pair }
import ../rules/standing { Standing }
import ../rules/student { Student, answered }
import ../rules/week { Length }
import ../rules/words { listed }

// A sentence for each trouble, with the worst first.
pub fn of(team: Standing) -> List<Text> {
  var sentences = List<Text>()
  if clash(team) is some(sentence) { sentences.push(sentence) }
  sentences += team.breaches.map(broken_pair)
  if not team.unknown().is_empty() {
    sentences.push("Hours are unknown for {listed(names(team.unknown()))}.")
  }

  if not team.missing_skills.is_empty() {
    sentences.push("Nobody has listed {listed(team.missing_skills, last_joint: "or")}.")
  }

  match team.fit {
    :too_small => sentences.push("The team is too small.")
    :too_large => sentences.push("The team is too large.")
    :right => {}
  }

  sentences
}

fn clash(team: Standing) -> Text? {
  if team.outlook == :tangled {
    return "There's no time to meet, and no one person is the reason."
  }

  match names(team.blockers()) {
    [] => none
    [name] => "{name}'s schedule prevents a meeting."
    else => "The schedules of {listed(names(team.blockers()))} clash, so one of them has to move."
  }
}

fn broken_pair(breach: Breach) -> Text {
  both = listed(names(breach.students.sorted_by(student => student.id)))
  match breach.kind {
    :apart => "{both} should be apart."
    :together => "{both} should be together, but are on different teams."
  }
}

// Why a team's regular time isn't listed. This is no part of its verdict.
pub fn regular_time(team: Standing, length: Length) -> Text? {
  absentees = team.absentees(length)
  if absentees.is_empty() { return none }
  var reasons = List<Text>()
  busy = names(answered(absentees))
  if not busy.is_empty() {
    reasons.push(
      "{listed(busy)} {if busy.size == 1 { "isn't" } else { "aren't" }} free for all of it"
    )
  }

  if not team.unknown().is_empty() {
    reasons.push("hours are unknown for {listed(names(team.unknown()))}")
  }

  "The regular time isn't listed, since {reasons.join(", and ")}."
}

pub fn deadlock(cohort: Cohort, found: Deadlock) -> Text {
  match found {
    :split(one, other) => "{one.name} and {other.name} should be together, but are locked on {team_of(one)} and {team_of(other)}."
    :crowded(pair, one, other) if pair.has(one.id) and pair.has(other.id) =>
      "{pair_names(cohort, pair)} should be apart, but are both locked on {team_of(one)}."
    :crowded(pair, one, other) => "{pair_names(cohort, pair)} should be apart, but their groups are both held on {team_of(one)}, by the locks on {one.name} and {other.name}."
    :contradicted(pair) => "{pair_names(cohort, pair)} are kept both apart and together."
  }
}

fn team_of(locked: Student) -> Text {
  team_name(locked.team else panic("a locked student has a team"))
}

fn pair_names(cohort: Cohort, pair: Pair) -> Text {
  listed(names(cohort.students.filter(student => pair.has(student.id))))
}

fn names(students: [Student]) -> List<Text> { students.map(student => student.name) }
