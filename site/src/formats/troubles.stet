// Says what's wrong with a team, for its card and for the instructor's spreadsheet.
import ../rules/breaches { Breach }
import ../rules/standing { Standing }
import ../rules/student { Student }
import ../rules/words { listed }

// A sentence for each trouble, with the worst first.
pub fn of(team: Standing) -> List<Text> {
  var sentences = List<Text>()
  if clash(team) is some(sentence) { sentences.push(sentence) }
  sentences += team.breaches.map(broken_pair)
  if not team.unknown().is_empty() {
    sentences.push("Hours are unknown for {listed(names(team.unknown()))}.")
  }

  if not team.missing_skills.is_empty() {
    sentences.push("Nobody has listed {listed(team.missing_skills, last_joint: "or")}.")
  }

  match team.fit {
    :too_small => sentences.push("The team is too small.")
    :too_large => sentences.push("The team is too large.")
    :right => {}
  }

  sentences
}

fn clash(team: Standing) -> Text? {
  if team.outlook == :tangled {
    return "There's no time to meet, and no one person is the reason."
  }

  match names(team.blockers()) {
    [] => none
    [name] => "{name}'s schedule prevents a meeting."
    else => "The schedules of {listed(names(team.blockers()))} clash, so one of them has to move."
  }
}

fn broken_pair(breach: Breach) -> Text {
  both = listed(names(breach.students.sorted_by(student => student.id)))
  match breach.kind {
    :apart => "{both} should be apart."
    :together => "{both} should be together, but are on different teams."
  }
}

fn names(students: [Student]) -> List<Text> { students.map(student => student.name) }
