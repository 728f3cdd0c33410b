// A team's topic, as a button that opens the few things that can be set for one team.
import icons { Icon }
import widgets/menus
import ../rules/cohort { Team, team_name }
import ../rules/locks
import ../rules/skills
import ../rules/student { Student }
import ../rules/topics
import ../state
import ./name_picker { NamePicker }
import ./regular_time { RegularTimePicker }

live assigned = topics.assign(state.cohort)

pub view TeamSettings(id: Int) {
  at = state.cohort.teams.find_where(team => team.id == id) else return
  topic = @assigned[at]

  <menus.Popover
    class="plain topic"
    popup_label="Settings for {team_name(id)}"
    data-tip="Topic, regular time, lock and settings"
  >
    view label() {
      <strong>{topic else "No topic yet"}</strong>
      if state.cohort.teams[at].chosen_topic is not none { <Icon name={icons.pin}/> }
      if state.cohort.teams[at].held_topic is not none {
        <Icon name={icons.lock}/><span class="sr-only">"Locked"</span>
      }
      <small>
        if topic is some(title) { {popularity(state.cohort.members(id), title)} }
      </small>
      <Icon name={icons.chevron_down}/>
    }
    <Fields team={state.cohort.teams[at]}/>
  </menus.Popover>
}

fn popularity(members: [Student], topic: Text) -> Text {
  ranked = members.count(member => member.topics.has(topic))
  first = members.count(member => member.topics.first() == topic)
  "ranked by {ranked}, first by {first}"
}

view Fields(team: Team) {
  fn choose_topic(title: Text) {
    chosen_topic: Text? = if title.is_empty() { none } else { title }
    state.change(cohort => cohort.revise_team(Team { ..team, chosen_topic }))
  }

  <div class="stack">
    <label>
      "Topic"
      <select autofocus value={team.chosen_topic else ""} on.change={choose_topic(value)}>
        <option value="">
          if team.held_topic is some(title) {
            "Held by the lock: {title}"
          } else {
            "Go by their rankings"
          }
        </option>
        for title in topics.in_class(state.cohort) {
          <option value={title}>
            "{title} ({popularity(state.cohort.members(team.id), title)})"
          </option>
        }
      </select>
    </label>
    <RegularTimePicker team={team}/>
    <NamePicker
      label="Extra skills for this team"
      chosen={team.extra_skills}
      known={skills.in_class(state.cohort)}
      on.change={state.change(cohort => cohort.revise_team(Team { ..team, extra_skills: value }))}
    />
    <div class="row">
      <button
        disabled={state.cohort.members(team.id).is_empty()}
        on.click={state.change(cohort => locks.lock(edit cohort, [team.id]))}
      >
        <Icon name={icons.lock}/>"Lock team"
      </button>
      <button
        disabled={not locks.has_any(state.cohort, team)}
        on.click={state.change(cohort => locks.unlock(edit cohort, [team.id]))}
      >
        <Icon name={icons.lock_open}/>"Unlock team"
      </button>
    </div>
    <button class="danger ghost" on.click={state.change(cohort => cohort.remove_team(team.id))}>
      <Icon name={icons.trash_2}/>"Remove this team"
    </button>
  </div>
}
