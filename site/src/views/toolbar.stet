// What every team needs, and the buttons that make teams.
import icons { Icon }
import widgets/menus
import widgets/toasts
import ../formats/hours { length_text }
import ../rules/cohort { Headcount, team_name }
import ../rules/locks
import ../rules/skills
import ../rules/week { Length }
import ../state
import ./arrange_button { ArrangeButton, Refusal }
import ./name_picker { NamePicker }
import ./pairs_dialog { PairsDialog }

const meeting_lengths: List<Length> = [2, 3, 4, 6]

live needs = state.cohort.needs

pub view Toolbar() {
  var is_pairing = false

  <div class="toolbar">
    <SizeField
      label="Smallest team"
      size={@needs.smallest}
      on.change={state.change(cohort => cohort.needs = cohort.needs.with_smallest(value))}
    />
    <SizeField
      label="Largest team"
      size={@needs.largest}
      on.change={state.change(cohort => cohort.needs = cohort.needs.with_largest(value))}
    />
    <label>
      "Meeting length"
      <select
        value={@needs.meeting_length}
        on.change={state.change(cohort => cohort.needs.meeting_length = value)}
      >
        for length in meeting_lengths { <option value="{length}">{length_text(length)}</option> }
      </select>
    </label>
    <div class="needed">
      <NamePicker
        label="Skills that every team needs"
        chosen={@needs.skills}
        known={skills.in_class(state.cohort)}
        on.change={state.change(cohort => cohort.needs.skills = value)}
      />
    </div>
    <div class="row end">
      <LocksMenu/>
      <button on.click={@is_pairing = true}><Icon name={icons.link}/>"Pairs"</button>
      <button on.click={add_team()}><Icon name={icons.plus}/>"Add a team"</button>
      <ArrangeButton/>
    </div>
    <Refusal/>
  </div>
  if @is_pairing { <PairsDialog on.close={@is_pairing = false}/> }
}

view LocksMenu() {
  live all = state.cohort.teams.map(team => team.id)

  <menus.Menu disabled={@all.is_empty()}>
    view label() { <Icon name={icons.lock}/>"Locks" }
    <menus.MenuItem on.click={state.change(cohort => locks.lock(edit cohort, @all))}>
      "Lock all teams"
    </menus.MenuItem>
    <menus.MenuItem on.click={state.change(cohort => locks.unlock(edit cohort, @all))}>
      "Unlock all teams"
    </menus.MenuItem>
  </menus.Menu>
}

// The new card may be below the fold, so a toast says that it's there.
fn add_team() {
  state.change(cohort => cohort.add_team())
  if state.cohort.teams.last() is some(team) { toasts.show("Added {team_name(team.id)}.") }
}

view SizeField(label: Str, size: Headcount, on.change: Headcount) {
  <label>
    {label}
    <select value={size} on.change={on.change(value)}>
      for choice in 2..=max(size, max(12, state.cohort.students.size / 2)) {
        <option value="{choice}">"{choice}"</option>
      }
    </select>
  </label>
}
