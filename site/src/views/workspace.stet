// The two views of a class, and a line on how it's coming along.
import widgets/tabs
import ../state
import ./board { Board }
import ./roster { Roster }

table Screen | label: Str {
  teams      | "Teams"
  students   | "Students"
}

pub view Workspace() {
  var screen = Screen.teams

  <div class="heading">
    <tabs.Tabs
      id="screens"
      aria-label="Views"
      items={Screen.all}
      selected={@screen}
      on.select={@screen = value}
    >
      view label(tab) { {tab.label} }
    </tabs.Tabs>
    <Progress/>
  </div>
  <tabs.Panel id="screens" class="panel">
    match @screen {
      :teams => <Board/>
      :students => <Roster/>
    }
  </tabs.Panel>
}

view Progress() {
  students = state.cohort.students

  <ul class="tally">
    <li>
      <b>"{state.standings.count(team => team.is_ready())} of {state.standings.size}"</b>
      " teams ready"
    </li>
    <li>
      <b>"{students.count(one => one.team is not none)} of {students.size}"</b>" students placed"
    </li>
    <li><b>"{students.count(one => one.is_unknown())}"</b>" unknown"</li>
  </ul>
}
