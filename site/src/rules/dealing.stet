// Chooses how many teams to have, and deals the class out to them. The deal keeps the locks and the
// pairs, and seeks the fewest students over or under the size limits. It takes no heed of hours.
import random { Rng }
import ./cohort { Cohort, Needs }
import ./pairs { Groups }
import ./student { Student }
import ./words { distinct }

const tries_for_each_party = 100
const fewest_tries = 1500

// A group that's kept together, or a student by themselves. `avoids` has the positions of the
// parties that it's kept apart from.
pub data Party { students: List<Student>, locked_on: Int? = none, avoids: List<Int> = [] }

pub fn parties_in(cohort: Cohort, edit rng: Rng) -> List<Party> {
  groups = Groups(cohort.pairs)
  var parties = Map<Int, Party>()
  for student in rng.sample(cohort.students, cohort.students.size) {
    edit party = parties.get_or_insert(groups.of(student.id), Party { students: [] })
    party.students.push(student)
    if student.is_locked { party.locked_on = student.team }
  }

  for pair in cohort.pairs {
    if pair.kind != :apart { continue }
    (one, other) = (groups.of(pair.one), groups.of(pair.other))
    at = parties.position(other) else panic("a pair's students are in the class")
    other_at = parties.position(one) else panic("a pair's students are in the class")
    parties[one].avoids.push(at)
    parties[other].avoids.push(other_at)
  }

  parties.values()
}

// The parties on one team, by their positions. `locked_on` is the team's id if some are held there.
pub data Hand { locked_on: Int? = none, held: List<Int> = [], free: List<Int> = [], size: Int = 0 }

pub fn Hand.members(self, parties: [Party]) -> List<Student> {
  (@held + @free).flat_map(at => parties[at].students)
}

// How many of its apart pairs are broken by a party that's free to leave.
pub fn Hand.clashes(self, parties: [Party]) -> Int { @free.sum(at => @clashes_with(parties[at])) }

fn Hand.clashes_with(self, party: Party) -> Int {
  party.avoids.count(other => @held.has(other) or @free.has(other))
}

fn Hand.add(edit self, at: Int, parties: [Party]) {
  @free.push(at)
  @size += parties[at].students.size
}

fn Hand.draw(edit self, parties: [Party], edit rng: Rng) -> Int {
  at = @free.swap_remove(rng.below(@free.size))
  @size -= parties[at].students.size
  at
}

// Moves a random party to the taker, and in a swap, about as many students come back. It returns
// false if nobody can move, or the giver would be left empty.
pub fn trade(
  edit giver: Hand,
  edit taker: Hand,
  is_swap: Bool,
  cohort: Cohort,
  parties: [Party],
  edit rng: Rng,
) -> Bool {
  if giver.free.is_empty() { return false }
  size_before = giver.size
  var given: List<Int> = [giver.draw(parties, edit rng)]

  // Pairs can leave no way forward but for several parties to change places at once.
  while not cohort.pairs.is_empty() and not giver.free.is_empty() and rng.chance(0.2) {
    given.push(giver.draw(parties, edit rng))
  }

  while is_swap and giver.size < size_before and not taker.free.is_empty() {
    giver.add(taker.draw(parties, edit rng), parties)
  }

  for at in given { taker.add(at, parties) }
  giver.size > 0
}

// A number of teams. The lesser of two is the one to prefer: the present number, and then the one
// whose teams are nearest to a middling size.
data TeamCount { is_changed: Bool, off_middle: Int, teams: Int }
TeamCount is Ordered

// A count that's yet to be tried, and the fewest misfits that any deal to it could have.
data Prospect { floor: Int, count: TeamCount }
Prospect is Ordered

// A deal that breaks no pair, and the misfits that it has.
data Deal { misfits: Int, count: TeamCount, hands: List<Hand> }

fn Deal.beats(self, misfits: Int, count: TeamCount) -> Bool {
  (@misfits, @count) < (misfits, count)
}

// Of the numbers of teams that leave the fewest misfits, this takes the one that's preferred. The
// hands that have someone locked come first.
pub fn deal(cohort: Cohort, parties: [Party], edit rng: Rng) -> List<Hand> {
  locked = locked_hands(parties)
  free = List.filled_by(parties.size, at => at).filter(at => parties[at].locked_on is none)
  hardest_first = free.sorted_by(at => (-parties[at].students.size, -parties[at].avoids.size))

  var best: Deal? = none
  for tried, prospect in prospects(cohort, locked, free.map(at => parties[at].students.size)) {
    // No later prospect could do better than this one's floor.
    if best is some(so_far) and so_far.beats(prospect.floor, prospect.count) { break }
    var hands = locked + List.filled(prospect.count.teams - locked.size, Hand {})
    for at in hardest_first { add_to_smallest(edit hands, at, parties) }
    tries = max(fewest_tries, tries_for_each_party * free.size / (tried + 1))
    left = mend(edit hands, prospect.floor, tries, cohort, parties, edit rng)
    if left.clashes > 0 { continue }
    if best is some(so_far) and so_far.beats(left.misfits, prospect.count) { continue }
    best = Deal { misfits: left.misfits, count: prospect.count, hands }
  }

  best?.hands else []
}

// Every number of teams, with the most promising first. With the largest, every free party has a
// team to itself, so some deal breaks no pair.
fn prospects(cohort: Cohort, locked: [Hand], free_sizes: [Int]) -> List<Prospect> {
  (needs, students) = (cohort.needs, cohort.students.size)
  var found = List<Prospect>()
  for teams in max(locked.size, 1)..=max(locked.size + free_sizes.size, 1) {
    off_middle = (teams * (needs.smallest + needs.largest) - 2 * students).abs()
    found.push(Prospect {
      floor: misfits_at_least(needs, locked, free_sizes, teams),
      count: TeamCount { is_changed: teams != cohort.teams.size, off_middle, teams },
    })
  }

  found.sorted()
}

fn locked_hands(parties: [Party]) -> List<Hand> {
  distinct(parties.filter_map(party => party.locked_on)).map(team => {
    held = List.filled_by(parties.size, at => at).filter(at => parties[at].locked_on == team)
    Hand { locked_on: team, size: held.sum(at => parties[at].students.size), held }
  })
}

// No deal to this many teams has fewer misfits, and without pairs, the first one has just so many.
fn misfits_at_least(needs: Needs, locked: [Hand], free_sizes: [Int], count: Int) -> Int {
  sizes = locked.map(hand => hand.size) + List.filled(count - locked.size, 0)
  too_many = (sizes + free_sizes).sum(size => max(0, size - needs.largest))
  to_seat = free_sizes.sum(size => min(size, needs.largest))
  wanted = sizes.sum(size => max(0, needs.smallest - size))
  room = sizes.sum(size => max(0, needs.largest - size))
  too_many + max(0, max(wanted - to_seat, to_seat - room))
}

fn add_to_smallest(edit hands: [Hand], party: Int, parties: [Party]) {
  var best = 0, least = (Int.max_value(), 0)
  for at, hand in hands {
    cost = (hand.clashes_with(parties[party]), hand.size)
    if cost < least { (best, least) = (at, cost) }
  }

  hands[best].add(party, parties)
}

// What's wrong with one hand, or with several. Fewer clashes are better, whatever the misfits.
data Faults { clashes: Int, misfits: Int }
Faults is Ordered

// A move of one student can add a misfit to each of two teams. Counting a clash as two means that
// such a move is never too costly if it mends one.
fn Faults.weight(self) -> Int { 2 * @clashes + @misfits }

// A hand with its faults, which are slow to count afresh on every try.
data Judged { hand: Hand, faults: Faults }

fn judged(take hand: Hand, needs: Needs, parties: [Party]) -> Judged {
  Judged {
    faults: Faults { clashes: hand.clashes(parties), misfits: needs.misfits(hand.size) },
    hand,
  }
}

fn faults_in(teams: [Judged]) -> Faults {
  Faults {
    clashes: teams.sum(team => team.faults.clashes),
    misfits: teams.sum(team => team.faults.misfits),
  }
}

// Trades parties until no pair is broken and the misfits are down to the floor, or the tries run
// out. It leaves the best deal that it met, and returns that one's faults.
fn mend(
  edit hands: List<Hand>,
  floor: Int,
  tries: Int,
  cohort: Cohort,
  parties: [Party],
  edit rng: Rng,
) -> Faults {
  var teams = hands.map(hand => judged(hand, cohort.needs, parties))
  var best = faults_in(teams)
  for _ in 0..tries {
    if best.clashes == 0 and best.misfits <= floor { break }
    (from, to) = pick_traders(teams, edit rng)
    if from == to { continue }
    var giver = copy teams[from].hand, taker = copy teams[to].hand
    if not trade(edit giver, edit taker, rng.chance(0.5), cohort, parties, edit rng) { continue }

    (gave, took) = (judged(giver, cohort.needs, parties), judged(taker, cohort.needs, parties))
    harm = gave.faults.weight()
      + took.faults.weight()
      - (teams[from].faults.weight() + teams[to].faults.weight())
    if harm > 0 and not rng.chance(odds_of_keeping(harm, teams.size)) { continue }
    (teams[from], teams[to]) = (gave, took)
    now = faults_in(teams)
    if now < best { (hands, best) = (teams.map(team => team.hand), now) }
  }

  best
}

// The positions of a giver and a taker. Most tries are spent on a team that has a fault.
fn pick_traders(teams: [Judged], edit rng: Rng) -> (Int, Int) {
  var one = rng.below(teams.size)
  other = rng.below(teams.size)
  if rng.chance(0.75) {
    while teams[one].faults.weight() == 0 { one = (one + 1) % teams.size }
  }

  if rng.chance(0.5) { (other, one) } else { (one, other) }
}

// Now and then a worse deal is kept, since it may be the only way to a better one. Making up for it
// can take a try for every giver and taker, so the odds are below one in that many. Otherwise worse
// deals would pile up in a large class.
fn odds_of_keeping(harm: Int, teams: Int) -> F64 { 0.5 / F64(harm * teams * teams) }
