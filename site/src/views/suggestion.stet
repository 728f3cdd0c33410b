// What's wrong with a team, in words, and the exchanges that are offered.
import icons { Icon }
import widgets/toasts
import ../formats/hours { span_text }
import ../formats/troubles
import ../rules/advice
import ../rules/cohort { Cohort, team_name }
import ../rules/exchange { Exchange, make }
import ../rules/meetings { best_times }
import ../rules/standing { Standing }
import ../rules/words { listed }
import ../state

pub const ruled_out = "Your locks or pairs rule out every move or swap that would work."

pub view Diagnosis(team: Standing) {
  live remedy = advice.for_team(state.cohort, team.team)

  if team.is_ready() or team.outlook == :empty { return }
  <div
    class="diagnosis"
    class.grave={team.outlook is :blocked(_) | :tangled or not team.breaches.is_empty()}
    class.unsure={team.outlook == :waiting and team.breaches.is_empty()}
  >
    <p>{troubles.of(team).join(" ")}</p>
    if @remedy is :offered(exchange) {
      <Suggestion exchange={exchange}/>
    } else if @remedy == :ruled_out {
      <small>{ruled_out}</small>
    } else if team.outlook == :waiting {
      hint = if team.near_misses(state.cohort.needs.meeting_length).is_empty() {
        "Ask when they're free."
      } else {
        "Ask about the dashed hours, which suit the rest."
      }
      <small>{hint}</small>
    } else {
      <small>"No single move or swap leaves both teams in good shape."</small>
    }
  </div>
}

pub view Suggestion(exchange: Exchange, on.made) {
  live title = describe(state.cohort, exchange)

  fn accept() {
    var is_made = false
    state.change(cohort => is_made = make(edit cohort, exchange))
    if is_made {
      toasts.show("{listed(exchange.teams().map(team_name))} can meet.", kind: :success)
      on.made()
    } else {
      toasts.show("The teams have changed, so that no longer works.", kind: :warning)
    }
  }

  <button type="button" class="plain suggestion" on.click={accept()}>
    <Icon name={if exchange.partner is none { icons.arrow_right } else { icons.arrow_left_right }}/>
    <strong>{@title}</strong>
    for team in exchange.teams() { <small>{outcome(state.cohort, exchange, team)}</small> }
  </button>
}

fn describe(cohort: Cohort, exchange: Exchange) -> Text {
  name = cohort.student(exchange.student)?.name else "someone"
  partner = exchange.partner else return "Move {name} to {team_name(exchange.to)}"
  "Swap {name} with {cohort.student(partner)?.name else "someone"}"
}

fn outcome(cohort: Cohort, exchange: Exchange, team: Int) -> Text {
  best = best_times(exchange.members_after(cohort, team), cohort.needs.meeting_length)
  time = best.first() else panic("a safe exchange leaves a meeting time")
  var parts: List<Text> = ["meets {span_text(time)}"]
  gained = advice.skills_gained(cohort, exchange, team)
  lost = advice.skills_lost(cohort, exchange, team)
  if not gained.is_empty() { parts.push("gains {listed(gained)}") }
  if not lost.is_empty() { parts.push("but loses {listed(lost)}") }
  "{team_name(team)} {parts.join(", ")}"
}
