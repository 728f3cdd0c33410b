// Where two students are kept together or apart, and the list of every pair.
import icons { Icon }
import unicode
import widgets/combobox { MultiSelect, Option }
import widgets/dialog
import ../rules/cohort { Cohort, team_name }
import ../rules/pairs { Groups, Kind, Pair, contradiction }
import ../rules/words { listed }
import ../state

pub view PairsDialog(on.close) {
  <dialog.Dialog class="pairs" aria-label="Pairs" on.close={on.close()}>
    <h2>"Keep students together or apart"</h2>
    <NewPair/>
    if state.cohort.pairs.is_empty() { <p class="muted">"There are no pairs yet."</p> }
    <ul class="list" aria-label="Every pair">
      for pair in state.cohort.pairs key pair { <PairRow pair={pair}/> }
    </ul>
    <footer><button on.click={on.close()}>"Close"</button></footer>
  </dialog.Dialog>
}

view NewPair() {
  var search = ""
  var picked: List<Option> = []
  var refused: Pair? = none

  live everyone = state.cohort.students.map(one => Option {
    value: "{one.id}",
    label: name_of(state.cohort, one.id),
  })

  // Undo or another tab may remove a student who has been picked.
  live chosen = @picked.filter(option => @everyone.has(option))
  live matches = @everyone
    .filter(option => unicode.name_key(option.label).contains(unicode.name_key(@search)))
    .sorted_by(option => option.label)

  fn keep(kind: Kind) {
    [one, other] = @chosen.filter_map(option => option.value.to_int()) else return
    pair = Pair { kind, one, other }
    var is_refused = false
    state.change(cohort => is_refused = cohort.add_pair(pair) is not none)
    @refused = if is_refused { pair } else { none }
    if not is_refused { @picked = [] }
  }

  <div class="stack">
    <MultiSelect
      aria-label="Two students"
      placeholder="Pick two students…"
      autofocus
      chosen={@chosen}
      options={@matches}
      on.search={@search = value}
      on.change={(@picked, @refused) = (value, none)}
    />
    <div class="row">
      <button disabled={@chosen.size != 2} on.click={keep(:together)}>
        <Icon name={icons.link}/>"Keep together"
      </button>
      <button disabled={@chosen.size != 2} on.click={keep(:apart)}>
        <Icon name={icons.ban}/>"Keep apart"
      </button>
      if @chosen.size > 2 {
        <small>"Pick just two. Together pairs chain into a group."</small>
      }
    </div>
    if @refused is some(pair) and contradiction(state.cohort.pairs + [pair]) is some(apart) {
      <p class="alert danger" role="alert">{why_refused(state.cohort, pair, apart)}</p>
    }
  </div>
}

view PairRow(pair: Pair) {
  names = "{name_of(state.cohort, pair.one)} and {name_of(state.cohort, pair.other)}"

  <li>
    <div>{names}</div>
    <span class="badge">
      if pair.kind == :together { "Together" } else { "Apart" }
    </span>
    <button
      class="ghost icon small"
      aria-label="Remove the pair {names}"
      on.click={state.change(cohort => cohort.remove_pair(pair))}
    >
      <Icon name={icons.x}/>
    </button>
  </li>
}

fn why_refused(cohort: Cohort, added: Pair, apart: Pair) -> Text {
  groups = Groups(cohort.pairs + [added])
  group = cohort.students.filter(one => groups.of(one.id) == groups.of(apart.one))
  names = listed([apart.one, apart.other].map(id => name_of(cohort, id)))
  chain = if group.size > 2 { ", in a group of {listed(group.map(one => one.name))}" } else { "" }
  "That would keep {names} both apart and together{chain}. Remove a pair first."
}

// Namesakes are told apart by their addresses, or else by their teams.
fn name_of(cohort: Cohort, id: Int) -> Text {
  student = cohort.student(id) else return "someone"
  if cohort.students.count(other => other.name == student.name) == 1 { return student.name }
  "{student.name} ({student.address() else student.team.map(team_name) else "no team"})"
}
