// Where a team's regular time is set, and why it isn't listed if it isn't.
import ../formats/hours { start_text }
import ../formats/troubles
import ../rules/cohort { Team }
import ../rules/meetings { possible_starts }
import ../rules/standing { Standing }
import ../state

pub view RegularTimePicker(team: Team) {
  live starts = possible_starts(state.cohort.members(team.id), state.cohort.needs.meeting_length)

  fn choose(text: Text) {
    chosen = @starts.first_where(start => start_text(start) == text)
    state.change(cohort => cohort.set_regular_start(team.id, chosen))
  }

  <div class="regular-time">
    <label>
      "Regular time"
      <select value={team.regular_start.map(start_text) else ""} on.change={choose(value)}>
        <option value="">"None"</option>
        if team.regular_start is some(saved) and not @starts.has(saved) {
          <option value={start_text(saved)} disabled>"{start_text(saved)} (not listed)"</option>
        }
        for start in @starts key start {
          <option value={start_text(start)}>{start_text(start)}</option>
        }
      </select>
    </label>
    if @starts.is_empty() { <small>"This team has no time to pick from."</small> }
  </div>
}

pub view WithheldNote(team: Standing) {
  if troubles.regular_time(team, state.cohort.needs.meeting_length) is some(reason) {
    <p class="absence">{reason}</p>
  }
}
