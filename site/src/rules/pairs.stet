// Students who are kept together or apart, by their ids, and the groups that together chains into.
pub type Kind = together | apart

pub data Pair { kind: Kind, one: Int, other: Int } where one != other

pub fn Pair.has(self, id: Int) -> Bool { @one == id or @other == id }

// It makes no difference which of the two comes first.
pub fn has_pair(pairs: [Pair], kind: Kind, one: Int, other: Int) -> Bool {
  pairs.any(pair => {
    pair.kind == kind
      and ((pair.one == one and pair.other == other) or (pair.one == other and pair.other == one))
  })
}

// Whether a chain of together pairs leads from one to the other, with or without the last pair.
pub spec fn are_grouped(pairs: [Pair], one: Int, other: Int) -> Bool {
  last = pairs.last() else return one == other
  rest = pairs[..pairs.size - 1]
  are_grouped(rest, one, other)
    or (last.kind == :together
      and ((are_grouped(rest, one, last.one) and are_grouped(rest, last.other, other))
        or (are_grouped(rest, one, last.other) and are_grouped(rest, last.one, other))))
}

// Each group goes by the id of one of its students. Anyone who isn't here is a group of one.
pub type Groups { leaders: Map<Int, Int> }
  claim every _, leader in @leaders { @leaders.has(leader) }

pub fn Groups.of(self, id: Int) -> Int { @leaders.get(id) else id }

pub fn Groups.new(pairs: [Pair]) -> Groups {
  claim every one: Int {
    every other: Int {
      (result.of(one) == result.of(other)) == are_grouped(pairs, one, other)
    }
  }

  var groups = Groups { leaders: Map() }
  for pair in pairs {
    if pair.kind != :together { continue }

    // Someone who isn't in a group yet is the one to join, since that renames nobody else.
    if groups.leaders.has(pair.one) {
      groups.merge(pair.one, pair.other)
    } else {
      groups.merge(pair.other, pair.one)
    }
  }

  groups
}

fn Groups.merge(edit self, one: Int, other: Int) {
  claim every id: Int {
    @of(id)
      == if (old self).of(id) == (old self).of(other) {
        (old self).of(one)
      } else {
        (old self).of(id)
      }
  }

  (kept, dropped) = (@of(one), @of(other))
  if @leaders.has(other) {
    for _, edit leader in @leaders {
      if leader == dropped { leader = kept }
    }
  }

  @leaders[one] = kept
  @leaders[other] = kept
}

// A pair that keeps two of a group apart, if there is one.
pub fn contradiction(pairs: [Pair]) -> Pair? {
  claim (result is none) == not is_contradictory(pairs)
  claim if result is some(pair) {
    pairs.has(pair) and pair.kind == :apart and are_grouped(pairs, pair.one, pair.other)
  }

  groups = Groups(pairs)
  pairs.first_where(pair => pair.kind == :apart and groups.of(pair.one) == groups.of(pair.other))
}

pub spec fn is_contradictory(pairs: [Pair]) -> Bool {
  any pair in pairs {
    pair.kind == :apart and are_grouped(pairs, pair.one, pair.other)
  }
}
