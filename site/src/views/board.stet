// All the teams side by side, and the students who aren't on one.
import ../rules/standing
import ../state
import ./team_card { TeamCard }
import ./week_grid { Legend }

pub view Board() {
  <Legend/>
  <div class="teams">
    for team in standing.of_all(state.cohort) {
      <TeamCard team={team}>
        <ul>
          for member in team.members { <li>{member.name}</li> }
        </ul>
      </TeamCard>
    }
  </div>
}
