// Compares the pairs who held the same cards, and ranks them. Pairs go by their numbers here.
import ../share/board { Side }
import ../share/score { Outcome, Points, Split }
import ../share/tally { Tally, parts_per_point }

// One table's result on a deal.
pub data Played { north_south: Int, east_west: Int, outcome: Outcome }

// All the results that count on one deal.
pub type Deal = List<Played>

// Whether `side` did worse here than at a table where North–South won `points`.
fn Played.is_beaten_by(self, points: Points, side: Side) -> Bool {
  :points(own) = @outcome else return false
  if side is :north_south { own < points } else { own > points }
}

fn Played.has(self, pair: Int) -> Bool { @north_south == pair or @east_west == pair }

// What the pair who sat on `side` at the table `deal[at]` get for the deal.
pub fn tally_at(deal: [Played], at: Size, side: Side) -> Tally {
  require at < deal.size
  claim result.available == maximum(deal) and result.earned_parts == parts_at(deal, at, side)

  // A score gets two points for each other pair in its direction that it beats, and one for each
  // tie or award.
  spec others = deal.without(at)
  claim result.available == 2 * others.size
  claim if deal[at].outcome is :points(own) {
    result.earned_parts
      == (2 * beaten_count(others, own, side) + tie_count(others, own) + award_count(others))
        * parts_per_point
  }

  available = 2 * (deal.size - 1)
  earned_parts = match deal[at].outcome {
    :award(split) => available * parts_per_point * split.percent_for(side) / 100
    :points(own) => {
      beaten = deal.count(other => other.is_beaten_by(own, side))
      tied = deal.count(other => other.outcome == :points(own)) - 1
      awards = deal.count(other => other.outcome is :award(_))
      (2 * beaten + tied + awards) * parts_per_point
    }
  }

  Tally { earned_parts, available }
}

pub proof fn opponents_share_the_maximum(deal: [Played], at: Size) {
  require at < deal.size
  claim parts_at(deal, at, :north_south) + parts_at(deal, at, :east_west)
    == maximum(deal) * parts_per_point
}

// The club's scoring of a deal, which the claims about each screen's figures go by.
spec fn maximum(deal: [Played]) -> Int {
  if deal.size < 2 { 0 } else { 2 * (deal.size - 1) }
}

spec fn parts_at(deal: [Played], at: Int, side: Side) -> Int {
  match deal[at].outcome {
    :award(split) => maximum(deal) * parts_per_point * percent_due(split, side) / 100
    :points(own) => (points_among_scores(deal, own, side) + award_count(deal)) * parts_per_point
  }
}

// Two for each other pair in their direction that they beat, and one for a tie.
spec fn points_among_scores(deal: [Played], own: Points, side: Side) -> Int {
  2 * beaten_count(deal, own, side) + tie_count(deal, own) - 1
}

spec fn beaten_count(deal: [Played], own: Points, side: Side) -> Int {
  if side is :north_south {
    deal.count(other => other.outcome is :points(theirs) and theirs < own)
  } else {
    deal.count(other => other.outcome is :points(theirs) and theirs > own)
  }
}

spec fn tie_count(deal: [Played], own: Points) -> Int {
  deal.count(other => other.outcome == :points(own))
}

spec fn award_count(deal: [Played]) -> Int { deal.count(played => played.outcome is :award(_)) }

spec fn percent_due(split: Split, side: Side) -> Int {
  match (split, side) {
    (:fifty_fifty, _) => 50
    (:sixty_forty, :north_south) | (:forty_sixty, :east_west) => 60
    (:forty_sixty, :north_south) | (:sixty_forty, :east_west) => 40
  }
}

pub spec fn took_part(pair: Int, deal: [Played]) -> Bool {
  any played in deal { played.north_south == pair or played.east_west == pair }
}

pub spec fn parts_due(pair: Int, deal: [Played]) -> Int {
  at = deal.find_where(played => played.north_south == pair or played.east_west == pair)
    else return 0
  parts_at(deal, at, if deal[at].north_south == pair { :north_south } else { :east_west })
}

pub spec fn points_at_stake(pair: Int, deal: [Played]) -> Int {
  if took_part(pair, deal) { maximum(deal) } else { 0 }
}

pub spec fn lists_each_pair_once(deal: [Played]) -> Bool {
  every i, a in deal {
    every j, b in deal {
      a.north_south != b.east_west
        and (i == j or (a.north_south != b.north_south and a.east_west != b.east_west))
    }
  }
}

// This is 0 out of 0 if the pair didn't play the deal.
pub fn tally_of(pair: Int, deal: [Played]) -> Tally {
  claim result.earned_parts == parts_due(pair, deal)
    and result.available == points_at_stake(pair, deal)

  // They get the points for their own line, and for their own side of it.
  claim if lists_each_pair_once(deal) {
    every line, played in deal {
      (if played.north_south == pair { result == tally_at(deal, line, :north_south) })
        and (if played.east_west == pair { result == tally_at(deal, line, :east_west) })
    }
  }

  at = deal.find_where(played => played.has(pair)) else return Tally {}
  tally_at(deal, at, if deal[at].north_south == pair { :north_south } else { :east_west })
}

// The same for the figures that the screens get, where the maximum is two for each other table.
pub proof fn opponents_are_given_the_maximum(deal: [Played], at: Size) {
  require at < deal.size and lists_each_pair_once(deal)

  spec ours = tally_of(deal[at].north_south, deal)
  spec theirs = tally_of(deal[at].east_west, deal)
  claim ours.earned_parts + theirs.earned_parts == ours.available * parts_per_point
  claim ours.available == theirs.available == 2 * (deal.size - 1)
}

pub fn total(pair: Int, deals: [Deal]) -> Tally {
  claim result.earned_parts == deals.sum(deal => parts_due(pair, deal))
  claim result.available == deals.sum(deal => points_at_stake(pair, deal))

  Tally {
    earned_parts: deals.sum(deal => tally_of(pair, deal).earned_parts),
    available: deals.sum(deal => tally_of(pair, deal).available),
  }
}

// `others` is `deals` without one that the pair didn't play.
pub proof fn an_unplayed_deal_is_left_out(pair: Int, deals: [Deal], at: Size, others: [Deal]) {
  require at < deals.size and identical(others, deals.without(at))
  require every played in deals[at] { played.north_south != pair and played.east_west != pair }
  claim if total(pair, deals) returns with_it {
    if total(pair, others) returns without_it { with_it == without_it }
  }
}

pub fn deals_played(pair: Int, deals: [Deal]) -> Int {
  claim result == deals.count(deal => took_part(pair, deal))

  deals.count(deal => deal.any(played => played.has(pair)))
}

pub spec fn has_higher_percentage(a: Tally, b: Tally) -> Bool {
  a.available > 0
    and b.available > 0
    and a.earned_parts * b.available - b.earned_parts * a.available > 0
}

// A pair that had no points available has no place.
pub fn place(own: Tally, field: [Tally]) -> Int? {
  claim (result is none) == (own.available == 0)
  claim if result is some(number) {
    number - 1 == field.count(other => has_higher_percentage(other, own))
  }

  if own.available == 0 { return none }
  1 + field.count(other => other.beats(own))
}

// A higher percentage always gets a better place, and equal percentages share one.
pub proof fn places_follow_percentages(field: [Tally], a: Size, b: Size) {
  require a < field.size and b < field.size

  spec lead =
    field[a].earned_parts * field[b].available - field[b].earned_parts * field[a].available
  claim if place(field[a], field) is some(first) and place(field[b], field) is some(second) {
    (if lead > 0 { first < second }) and (if lead == 0 { first == second })
  }
}
