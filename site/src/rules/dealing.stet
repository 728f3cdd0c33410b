// Chooses how many teams to have, and deals the class out to them. The deal keeps the locks and the
// pairs, and seeks the fewest students over or under the size limits. It takes no heed of hours.
import random { Rng }
import ./cohort { Cohort, Needs }
import ./pairs { Groups }
import ./student { Student }
import ./words { distinct }

const tries_for_each_party = 100
const fewest_tries = 1500

// A group that's kept together, or a student by themselves. `avoids` has the positions of the
// parties that it's kept apart from.
pub data Party { students: List<Student>, locked_on: Int? = none, avoids: List<Int> = [] }

pub fn parties_in(cohort: Cohort, edit rng: Rng) -> List<Party> {
  groups = Groups(cohort.pairs)
  var parties = Map<Int, Party>()
  for student in rng.sample(cohort.students, cohort.students.size) {
    edit party = parties.get_or_insert(groups.of(student.id), Party { students: [] })
    party.students.push(student)
    if student.is_locked { party.locked_on = student.team }
  }

  for pair in cohort.pairs {
    if pair.kind != :apart { continue }
    (one, other) = (groups.of(pair.one), groups.of(pair.other))
    at = parties.position(other) else panic("a pair's students are in the class")
    other_at = parties.position(one) else panic("a pair's students are in the class")
    parties[one].avoids.push(at)
    parties[other].avoids.push(other_at)
  }

  parties.values()
}

// The parties on one team, by their positions. `locked_on` is the team's id if some are held there.
pub data Hand { locked_on: Int? = none, held: List<Int> = [], free: List<Int> = [], size: Int = 0 }

pub fn Hand.members(self, parties: [Party]) -> List<Student> {
  (@held + @free).flat_map(at => parties[at].students)
}

// How many of its apart pairs are broken by a party that's free to leave.
pub fn Hand.clashes(self, parties: [Party]) -> Int { @free.sum(at => @clashes_with(parties[at])) }

fn Hand.clashes_with(self, party: Party) -> Int {
  party.avoids.count(other => @held.has(other) or @free.has(other))
}

fn Hand.add(edit self, at: Int, parties: [Party]) {
  @free.push(at)
  @size += parties[at].students.size
}

fn Hand.draw(edit self, parties: [Party], edit rng: Rng) -> Int {
  at = @free.swap_remove(rng.below(@free.size))
  @size -= parties[at].students.size
  at
}

// Moves a random party to the taker, and in a swap, about as many students come back. It returns
// false if nobody can move, or the giver would be left empty.
pub fn trade(
  edit giver: Hand,
  edit taker: Hand,
  is_swap: Bool,
  cohort: Cohort,
  parties: [Party],
  edit rng: Rng,
) -> Bool {
  if giver.free.is_empty() { return false }
  size_before = giver.size
  var given: List<Int> = [giver.draw(parties, edit rng)]

  // Pairs can leave no way forward but for several parties to change places at once.
  while not cohort.pairs.is_empty() and not giver.free.is_empty() and rng.chance(0.2) {
    given.push(giver.draw(parties, edit rng))
  }

  while is_swap and giver.size < size_before and not taker.free.is_empty() {
    giver.add(taker.draw(parties, edit rng), parties)
  }

  for at in given { taker.add(at, parties) }
  giver.size > 0
}

// Of the numbers of teams that leave the fewest misfits, this prefers the present one, and then a
// middling size. The hands that have someone locked come first.
pub fn deal(cohort: Cohort, parties: [Party], edit rng: Rng) -> List<Hand> {
  (needs, students) = (cohort.needs, cohort.students.size)
  locked = locked_hands(parties)
  free = List.filled_by(parties.size, at => at).filter(at => parties[at].locked_on is none)
  hardest_first = free.sorted_by(at => (-parties[at].students.size, -parties[at].avoids.size))

  // With the last count, every free party has a team to itself, so some count breaks no pair.
  var counts = List<(Int, Bool, Int, Int)>()
  for count in max(locked.size, 1)..=max(locked.size + free.size, 1) {
    off_middle = (count * (needs.smallest + needs.largest) - 2 * students).abs()
    floor = misfits_at_least(needs, locked, free.map(at => parties[at].students.size), count)
    counts.push((floor, count != cohort.teams.size, off_middle, count))
  }

  var best = List<Hand>(), best_rank: (Int, Bool, Int, Int)? = none
  for tried, (floor, is_changed, off_middle, count) in counts.sorted() {
    if best_rank is some(rank) and rank < (floor, is_changed, off_middle, count) { break }
    var hands = locked + List.filled(count - locked.size, Hand {})
    for at in hardest_first { add_to_smallest(edit hands, at, parties) }
    tries = max(fewest_tries, tries_for_each_party * free.size / (tried + 1))
    (clashes, misfits) = mend(edit hands, floor, tries, cohort, parties, edit rng)
    found = (misfits, is_changed, off_middle, count)
    if clashes == 0 and (best_rank is none or (best_rank is some(rank) and found < rank)) {
      (best, best_rank) = (hands, found)
    }
  }

  best
}

fn locked_hands(parties: [Party]) -> List<Hand> {
  distinct(parties.filter_map(party => party.locked_on)).map(team => {
    held = List.filled_by(parties.size, at => at).filter(at => parties[at].locked_on == team)
    Hand { locked_on: team, size: held.sum(at => parties[at].students.size), held }
  })
}

// No deal to this many teams has fewer misfits, and without pairs, the first one has just so many.
fn misfits_at_least(needs: Needs, locked: [Hand], free_sizes: [Int], count: Int) -> Int {
  sizes = locked.map(hand => hand.size) + List.filled(count - locked.size, 0)
  too_many = (sizes + free_sizes).sum(size => max(0, size - needs.largest))
  to_seat = free_sizes.sum(size => min(size, needs.largest))
  wanted = sizes.sum(size => max(0, needs.smallest - size))
  room = sizes.sum(size => max(0, needs.largest - size))
  too_many + max(0, max(wanted - to_seat, to_seat - room))
}

fn add_to_smallest(edit hands: [Hand], party: Int, parties: [Party]) {
  var best = 0, least = (Int.max_value(), 0)
  for at, hand in hands {
    cost = (hand.clashes_with(parties[party]), hand.size)
    if cost < least { (best, least) = (at, cost) }
  }

  hands[best].add(party, parties)
}

// Trades parties until no pair is broken and the misfits are down to the floor, or the tries run
// out. It leaves the best deal that it met, and returns that one's clashes and misfits.
fn mend(
  edit hands: List<Hand>,
  floor: Int,
  tries: Int,
  cohort: Cohort,
  parties: [Party],
  edit rng: Rng,
) -> (Int, Int) {
  var now = copy hands
  var clashes = now.map(hand => hand.clashes(parties))
  var misfits = now.map(hand => cohort.needs.misfits(hand.size))
  var best = (clashes.sum(), misfits.sum())
  for _ in 0..tries {
    if best <= (0, floor) { break }
    var from = rng.below(now.size), to = rng.below(now.size)

    // Most tries are spent on a team that has something wrong with it.
    if rng.chance(0.75) {
      while clashes[from] + misfits[from] == 0 { from = (from + 1) % now.size }
    }

    if rng.chance(0.5) { (from, to) = (to, from) }
    var giver = copy now[from], taker = copy now[to]
    if from == to or not trade(edit giver, edit taker, rng.chance(0.5), cohort, parties, edit rng) {
      continue
    }

    new_clashes = (giver.clashes(parties), taker.clashes(parties))
    new_misfits = (cohort.needs.misfits(giver.size), cohort.needs.misfits(taker.size))
    harm = 2 * (new_clashes.0 + new_clashes.1 - clashes[from] - clashes[to])
      + (new_misfits.0 + new_misfits.1 - misfits[from] - misfits[to])

    // Now and then a worse deal is kept, since it may be the only way to a better one.
    if harm > 0 and not rng.chance(0.5 / F64(harm * now.size * now.size)) { continue }
    (now[from], now[to]) = (giver, taker)
    (clashes[from], clashes[to]) = new_clashes
    (misfits[from], misfits[to]) = new_misfits
    if (clashes.sum(), misfits.sum()) < best {
      (hands, best) = (copy now, (clashes.sum(), misfits.sum()))
    }
  }

  best
}
