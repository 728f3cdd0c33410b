// All the teams side by side, and the students who aren't on one. Students are dragged among them.
import extra/sortable
import ../rules/cohort { team_name }
import ../rules/standing { Standing }
import ../rules/student { Student, without }
import ../state
import ./member_row { MemberRow }
import ./regular_time { WithheldNote }
import ./suggestion { Diagnosis }
import ./team_card { TeamCard }
import ./toolbar { Toolbar }
import ./week_grid { Legend }

// The first list has those who aren't on a team, and then each team has one.
live lists: List<List<Student>> =
  [state.cohort.unplaced()] + state.standings.map(team => team.members)

fn team_of_list(list: Size) -> Int? {
  if list == 0 { none } else { state.standings[list - 1].team }
}

fn drop_student(move: sortable.Move<Int>) {
  team = team_of_list(move.to.list)
  state.change(cohort => {
    cohort.place(move.id, team)
    cohort.list_before(move.id, move.before)
  })
}

pub view Board() {
  live board = sortable.board(@lists, one => one.id, one => one.name, on.move: drop_student(value))
  live held: Student? = if @board.planned is some(move) {
    state.cohort.student(move.id)
  } else {
    none
  }

  live target: Int? = if @board.planned is some(move) { team_of_list(move.to.list) } else { none }

  <Toolbar/>
  <div class="board">
    <aside class="tray" aria-label="Students without a team">
      <h2>"Not on a team " <span class="badge">{@lists[0].size}</span></h2>
      <sortable.Column board={@board} index={0} label="Not on a team" class="members">
        view row(student) { <MemberRow student={student}/> }
      </sortable.Column>
      <p>"Pick up a student, and every team shows what it would have left with them."</p>
      <Legend/>
    </aside>
    <div class="teams">
      if state.standings.is_empty() {
        <div class="empty">
          <h2>"No teams yet"</h2>
          <p>
            "Say above what a team needs. Then press Arrange teams for a first draft, or add teams and fill them yourself."
          </p>
        </div>
      }
      for at, settled in state.standings {
        team = if_dropped(settled, @held, @target)
        <TeamCard team={team} held={@held}>
          <sortable.Column
            board={@board}
            index={at + 1}
            label={team_name(team.team)}
            class="members"
          >
            view row(student) {
              <MemberRow
                student={student}
                is_blocker={team.blockers().any(one => one.id == student.id)}
              />
            }
          </sortable.Column>
          // Advice is about the teams as they are, so it steps back during a drag.
          <div class="advice" inert={@held is not none}>
            <WithheldNote team={settled}/>
            <Diagnosis team={settled}/>
          </div>
        </TeamCard>
      }
    </div>
  </div>
}

// How a team would stand if the student who's held were let go now.
fn if_dropped(team: Standing, held: Student?, target: Int?) -> Standing {
  student = held else return team
  if target != team.team and student.team != team.team { return team }
  var members = without(team.members, student.id)
  if target == team.team { members.push(student) }
  var dropped = copy state.cohort
  dropped.place(student.id, target)
  standing.of(dropped, team.team, members)
}
