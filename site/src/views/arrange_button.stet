// Runs the search for teams a little at a time, so that the page stays alive in a large class.
import icons { Icon }
import widgets/toasts
import ../formats/troubles
import ../rules/arranging { Search }
import ../rules/deadlocks
import ../state

const tries_between_pauses = 500

var percent_done = 0
var is_refused = false

live in_the_way = deadlocks.of(state.cohort)

task forget_refusal {
  run while @is_refused and @in_the_way.is_empty()

  @is_refused = false
}

action arrange() {
  skip if running

  before = copy state.cohort
  var search = Search(before, Random.below(1 << 30)) else {
    @is_refused = true
    return
  }

  while not search.is_done() {
    @percent_done = search.percent_done()
    await sleep(1ms)
    if state.cohort != before {
      toasts.show("Arranging was stopped, since the class changed meanwhile.", kind: :warning)
      return
    }

    search.advance(tries_between_pauses)
  }

  state.change(cohort => if cohort == before { cohort = search.arranged() })
  toasts.show("Arrange again for another draft, or Undo to go back.")
}

pub view ArrangeButton() {
  <button class="primary" disabled={arrange.running} on.click={arrange()}>
    <Icon name={icons.shuffle}/>
    if arrange.running { "Arranging… {@percent_done}%" } else { "Arrange teams" }
  </button>
}

// This stays while she mends what it names.
pub view Refusal() {
  if not @is_refused { return }
  <p class="alert danger refusal" role="alert">
    "The teams weren't arranged. "
    {@in_the_way.map(found => troubles.deadlock(state.cohort, found)).join(" ")}
    " Unlock someone, or remove a pair."
  </p>
}
