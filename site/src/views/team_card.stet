// One team: its week, its meeting times, its members and its skills.
import icons { Icon }
import ../formats/handout { listed_times }
import ../formats/hours { length_text, week_text }
import ../rules/breaches
import ../rules/cohort { team_name }
import ../rules/meetings { shared_hours }
import ../rules/standing { Standing }
import ../rules/student { Student }
import ../rules/week { Length }
import ../rules/words { listed }
import ../state
import ./team_settings { TeamSettings }
import ./week_grid { Block, WeekGrid, frame_for, shaded }

live frame = frame_for(state.cohort.students)

// The children are the list of members. `held` is the student who's being moved, if anyone is.
pub view TeamCard(team: Standing, held: Student?, children: view()) {
  live would_break = held is some(guest) and breaches.would_break(state.cohort, guest, team.team)

  <article class="team" id="team-{team.team}" aria-label={team_name(team.team)}>
    if @would_break { <span class="badge caveat">"Would break a pair"</span> }
    <header>
      <h2>{team_name(team.team)}</h2>
      <Headcount team={team}/>
      if held is some(guest) and is_bystander(team, guest) {
        <Forecast team={team} guest={guest} would_break={@would_break}/>
      } else {
        <Verdict team={team}/>
      }
    </header>
    <TeamSettings id={team.team}/>
    <Schedule team={team}/>
    <Skills team={team}/>
    children()
  </article>
}

// Whether the team is neither the one that a student is leaving, nor the one that they're over.
fn is_bystander(team: Standing, held: Student) -> Bool {
  held.team != team.team and not team.members.any(member => member.id == held.id)
}

view Headcount(team: Standing) {
  <span class="headcount" class.wrong={team.fit != :right and team.outlook != :empty}>
    {team.members.size.with_noun("student", "students")}
  </span>
}

view Verdict(team: Standing) {
  match (team.outlook, team.fit) {
    (:empty, _) => <span class="badge verdict">"Empty"</span>
    (:blocked(_) | :tangled, _) => <span class="badge verdict danger">"Can't meet"</span>
    _ if not team.breaches.is_empty() => <span class="badge verdict danger">"Pair broken"</span>
    (:waiting, _) => <span class="badge verdict">"Hours unknown"</span>
    (_, :too_small) => <span class="badge verdict warning">"Too small"</span>
    (_, :too_large) => <span class="badge verdict warning">"Too large"</span>
    _ if team.is_ready() => <span class="badge verdict success">"Ready"</span>
    else => <span class="badge verdict warning">"Skill gap"</span>
  }
}

// What the team would have left if the guest joined it.
view Forecast(team: Standing, guest: Student, would_break: Bool) {
  needs = state.cohort.needs
  joined = team.members + [guest]
  left = shared_hours(joined).spans(needs.meeting_length).sum(span => Int(span.length()))

  if standing.of(state.cohort, team.team, joined).outlook == :waiting {
    <span class="badge verdict">"Can't tell"</span>
  } else if left == 0 {
    <span class="badge verdict danger">"Would clash"</span>
  } else if joined.size > needs.largest {
    <span class="badge verdict warning">"Full"</span>
  } else {
    <span class="badge verdict" class.welcoming={not would_break}>"{length_text(left)} left"</span>
  }
}

view Schedule(team: Standing) {
  <div class="schedule" class.roomy={team.regular != :unset}>
    <WeekGrid
      blocks={blocks_for(team, state.cohort.needs.meeting_length)}
      frame={@frame}
      label="Shared hours: {week_text(shared_hours(team.members))}"
    />
    <div class="times">
      <h3>"Best times"</h3>
      if team.times.is_empty() {
        <p>
          if team.outlook is :empty | :waiting { "None yet" } else { "None" }
        </p>
      } else {
        <ol>
          for at, time in listed_times(team) key at { <li>{time}</li> }
        </ol>
      }
    </div>
  </div>
}

fn blocks_for(team: Standing, length: Length) -> List<Block> {
  shared = shared_hours(team.members)
  var blocks = shaded(shared.spans(length), :free) + shaded(team.near_misses(length), :near)
  blocks += shaded(shared.spans().filter(span => span.length() < length), :brief)

  // Several blockers' hours would be drawn over each other, and explain nothing.
  if team.blockers() is [blocker] and blocker.hours is some(week) {
    blocks += shaded(week.spans(), :clash)
  }

  blocks
}

view Skills(team: Standing) {
  if team.needed_skills.is_empty() { return }
  <ul class="skills" aria-label="Skills needed">
    for skill in team.needed_skills {
      if team.missing_skills.has(skill) {
        <li class="missing"><Icon name={icons.x}/>"No {skill}"</li>
      } else {
        holders = team.members.filter(member => member.skills.has(skill))
        <li data-tip={listed(holders.map(holder => holder.name))}>
          <Icon name={icons.check}/>{skill}
        </li>
      }
    }
  </ul>
}
