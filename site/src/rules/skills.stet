// Whether a team has the skills that it needs.
import ./cohort { Cohort }
import ./student { Student }
import ./words { distinct }

// Every skill that someone has, or that a team needs.
pub fn in_class(cohort: Cohort) -> List<Text> {
  needed = cohort.needs.skills + cohort.teams.flat_map(team => team.extra_skills)
  distinct(needed + cohort.students.flat_map(student => student.skills)).sorted()
}

pub fn needed_by(cohort: Cohort, team_id: Int) -> List<Text> {
  claim every skill: Text {
    result.has(skill)
      == (cohort.needs.skills.has(skill)
        or any team in cohort.teams { team.id == team_id and team.extra_skills.has(skill) })
  }

  extra = cohort.teams.filter(team => team.id == team_id).flat_map(team => team.extra_skills)
  distinct(cohort.needs.skills + extra)
}

pub fn missing(needed: [Text], members: [Student]) -> List<Text> {
  claim every skill in needed {
    result.has(skill) == every member in members { not member.skills.has(skill) }
  }

  claim every skill in result { needed.has(skill) }

  needed.filter(skill => not members.any(member => member.skills.has(skill)))
}
