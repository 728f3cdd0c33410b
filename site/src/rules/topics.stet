// Gives each team a topic, by its members' rankings.
import ./cohort { Cohort, Team }
import ./student { Student }
import ./words { distinct }

// How much a student wants a topic, by its place in their ranking.
table points(place: Int) -> Int {
  0    => 5
  1    => 3
  2    => 2
  else => 1
}

pub fn support(members: [Student], topic: Text) -> Int {
  members.sum(member => member.topics.find(topic).map(place => points(place)) else 0)
}

// The support for the topic that these students want most.
pub fn agreement(members: [Student]) -> Int {
  var most = 0
  for member in members {
    for topic in member.topics { most = max(most, support(members, topic)) }
  }

  most
}

// Every topic that someone ranked, or that a team was given.
pub fn in_class(cohort: Cohort) -> List<Text> {
  chosen = cohort.teams.filter_map(team => team.fixed_topic())
  distinct(cohort.students.flat_map(student => student.topics) + chosen).sorted()
}

// A team's turn in the sharing out.
data Bid { members: List<Student>, topic: Text?, is_fixed: Bool }

// Returns a topic for each team, in the teams' order. Those that are chosen or held stand. The
// others repeat a topic only once all have been used, and an empty team doesn't use one up.
pub fn assign(cohort: Cohort) -> List<Text?> {
  // Holding a topic could change how ties fall for the other teams, so the locks only take part
  // once the rankings would overrule one of them.
  by_rankings = share_out(cohort, team => team.chosen_topic)
  for at, team in cohort.teams {
    if team.fixed_topic() is some(topic) and by_rankings[at] != topic {
      return share_out(cohort, one => one.fixed_topic())
    }
  }

  by_rankings
}

fn share_out(cohort: Cohort, fixed_topic: fn(Team) -> Text?) -> List<Text?> {
  topics = in_class(cohort)
  var bids = cohort.teams.map(team => Bid {
    members: cohort.members(team.id),
    topic: fixed_topic(team),
    is_fixed: fixed_topic(team) is not none,
  })

  while keenest(bids, least_used(topics, bids)) is some((at, topic)) { bids[at].topic = topic }
  while good_trade(bids) is some((one, other)) {
    (bids[one].topic, bids[other].topic) = (bids[other].topic, bids[one].topic)
  }

  bids.map(bid => bid.topic)
}

fn least_used(topics: [Text], bids: [Bid]) -> List<Text> {
  fewest = topics.map(topic => bids.count(bid => bid.topic == topic)).min()
  topics.filter(topic => bids.count(bid => bid.topic == topic) == fewest)
}

// Of the teams that are still waiting, the one that most wants one of these topics.
fn keenest(bids: [Bid], topics: [Text]) -> (Size, Text)? {
  var best: (Size, Text)? = none, most = -1
  for at, bid in bids {
    if bid.topic is not none or bid.members.is_empty() { continue }
    for topic in topics {
      wanted = support(bid.members, topic)
      if wanted > most { (best, most) = ((at, topic), wanted) }
    }
  }

  best
}

// Two teams that would be happier in all with each other's topics.
fn good_trade(bids: [Bid]) -> (Size, Size)? {
  for at, one in bids {
    for other_at, other in bids[..at] {
      if gains_by_trade(one, other) { return (at, other_at) }
    }
  }

  none
}

fn gains_by_trade(one: Bid, other: Bid) -> Bool {
  if one.is_fixed or other.is_fixed { return false }
  (some(mine), some(theirs)) = (one.topic, other.topic) else return false
  now = support(one.members, mine) + support(other.members, theirs)
  support(one.members, theirs) + support(other.members, mine) > now
}
