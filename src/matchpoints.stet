// Compares the pairs who held the same cards, and ranks them. Pairs go by their numbers here.
import ../share/board { Side }
import ../share/score { Points }
import ../share/tally { Tally }

// One table's result on a deal. `points` is what North–South won.
pub data Played { north_south: Int, east_west: Int, points: Points }

// All the results that count on one deal.
pub type Deal = List<Played>

fn Played.points_for(self, side: Side) -> Int {
  if side is :north_south { @points } else { -@points }
}

fn Played.has(self, pair: Int) -> Bool { @north_south == pair or @east_west == pair }

// What the pair who sat on `side` at the table `deal[at]` get for the deal.
pub fn award(deal: [Played], at: Size, side: Side) -> Tally {
  require at < deal.size

  // They get two points for each other pair in their direction that they beat, and one for a tie.
  spec others = deal.without(at)
  spec beaten = if side is :north_south {
    others.count(other => other.points < deal[at].points)
  } else {
    others.count(other => other.points > deal[at].points)
  }

  claim result.earned == 2 * beaten + others.count(other => other.points == deal[at].points)
  claim result.available == 2 * others.size

  own = deal[at].points_for(side)
  lower = deal.count(other => other.points_for(side) < own)
  tied = deal.count(other => other.points_for(side) == own) - 1
  Tally { earned: 2 * lower + tied, available: 2 * (deal.size - 1) }
}

pub proof fn opponents_share_the_maximum(deal: [Played], at: Size) {
  require at < deal.size
  claim award(deal, at, :north_south).earned + award(deal, at, :east_west).earned
    == award(deal, at, :north_south).available
}

// This is 0 out of 0 if the pair didn't play the deal.
pub fn award_to(pair: Int, deal: [Played]) -> Tally {
  at = deal.find_where(played => played.has(pair)) else return Tally {}
  award(deal, at, if deal[at].north_south == pair { :north_south } else { :east_west })
}

pub fn total(pair: Int, deals: [Deal]) -> Tally {
  Tally {
    earned: deals.sum(deal => award_to(pair, deal).earned),
    available: deals.sum(deal => award_to(pair, deal).available),
  }
}

// `others` is `deals` without one that the pair didn't play.
pub proof fn an_unplayed_deal_is_left_out(pair: Int, deals: [Deal], at: Size, others: [Deal]) {
  require at < deals.size and identical(others, deals.without(at))
  require every played in deals[at] { played.north_south != pair and played.east_west != pair }
  claim if total(pair, deals) returns with_it {
    if total(pair, others) returns without_it { with_it == without_it }
  }
}

pub fn deals_played(pair: Int, deals: [Deal]) -> Int {
  deals.count(deal => deal.any(played => played.has(pair)))
}

// A pair that had no points available has no place.
pub fn place(own: Tally, field: [Tally]) -> Int? {
  claim (result is none) == (own.available == 0)

  if own.available == 0 { return none }
  1 + field.count(other => other.beats(own))
}

// A higher percentage always gets a better place, and equal percentages share one.
pub proof fn places_follow_percentages(field: [Tally], a: Size, b: Size) {
  require a < field.size and b < field.size

  spec lead = field[a].earned * field[b].available - field[b].earned * field[a].available
  claim if place(field[a], field) is some(first) and place(field[b], field) is some(second) {
    (if lead > 0 { first < second }) and (if lead == 0 { first == second })
  }
}
