// Compares the pairs who held the same cards, and ranks them. Pairs go by their numbers here.
part proofs/matchpoints

import ../share/board { Side }
import ../share/movement { max_tables }
import ../share/score { Outcome, Points, Split }
import ../share/tally { Tally, parts_per_point }

// One table's result on a deal.
pub data Played { north_south: Int, east_west: Int, outcome: Outcome }

// All the results that count on one deal.
pub type Deal = List<Played>

// The number of tables that a game's deals are scaled to, or none if they aren't.
pub type Scale = Size?

// A scale is never below a deal's number of results, or above what a point's parts divide by.
pub fn suits(deal: [Played], scale: Scale) -> Bool {
  if scale is some(tables) { deal.size <= tables <= max_tables } else { true }
}

// Whether `side` did worse here than at a table where North–South won `points`.
fn Played.is_beaten_by(self, points: Points, side: Side) -> Bool {
  :points(own) = @outcome else return false
  if side is :north_south { own < points } else { own > points }
}

fn Played.has(self, pair: Int) -> Bool { @north_south == pair or @east_west == pair }

// What the pair who sat on `side` at the table `deal[at]` get for the deal.
pub fn tally_at(deal: [Played], at: Size, side: Side, scale: Scale) -> Tally {
  require at < deal.size and suits(deal, scale)
  claim result.available == maximum(deal, scale)
  claim result.earned_parts == parts_at(deal, at, side, scale)

  // Unscaled, a score gets two points for each other pair in its direction that it beats, and one
  // for each tie or award.
  spec others = deal.without(at)
  claim if scale is none { result.available == 2 * others.size }
  claim if scale is none and deal[at].outcome is :points(own) {
    result.earned_parts
      == (2 * beaten_count(others, own, side) + tie_count(others, own) + award_count(others))
        * parts_per_point
  }

  // Scaled, it gets (p + 1) × N ÷ n − 1, with nothing lost to rounding.
  claim if scale is some(tables) and deal.size >= 2 and deal[at].outcome is :points(own) {
    (result.earned_parts + parts_per_point) * score_count(deal)
      == (points_among_scores(deal, own, side) + 1) * tables * parts_per_point
  }

  if deal.size < 2 { return Tally {} }
  proof a_score_is_among_the_scores(deal, at)
  proof scaling_is_exact(deal, at, side, scale)
  available = 2 * ((scale else deal.size) - 1)
  earned_parts = match deal[at].outcome {
    :award(split) => available * parts_per_point * split.percent_for(side) / 100
    :points(own) => parts_for_score(deal, own, side, scale)
  }

  Tally { earned_parts, available }
}

fn parts_for_score(deal: [Played], own: Points, side: Side, scale: Scale) -> Int {
  beaten = deal.count(other => other.is_beaten_by(own, side))
  tied = deal.count(other => other.outcome == :points(own)) - 1
  awards = deal.count(other => other.outcome is :award(_))
  points = 2 * beaten + tied
  tables = scale else return (points + awards) * parts_per_point

  // This is Neuberg's formula.
  (points + 1) * tables * (parts_per_point / (deal.size - awards)) - parts_per_point
}

pub proof fn opponents_share_the_maximum(deal: [Played], at: Size, scale: Scale) {
  require at < deal.size and suits(deal, scale)
  claim parts_at(deal, at, :north_south, scale) + parts_at(deal, at, :east_west, scale)
    == maximum(deal, scale) * parts_per_point

  a_score_is_among_the_scores(deal, at)
  scaling_is_exact(deal, at, :north_south, scale)
  scaling_is_exact(deal, at, :east_west, scale)
}

pub proof fn nobody_gets_less_than_nothing_or_more_than_the_maximum(
  pair: Int,
  deal: [Played],
  scale: Scale,
) {
  require suits(deal, scale)
  claim 0 <= parts_due(pair, deal, scale) <= points_at_stake(pair, deal, scale) * parts_per_point

  at = deal.find_where(played => played.north_south == pair or played.east_west == pair) else return
  opponents_share_the_maximum(deal, at, scale)
  no_side_gets_less_than_nothing(deal, at, :north_south, scale)
  no_side_gets_less_than_nothing(deal, at, :east_west, scale)
}

pub proof fn scaled_deals_weigh_the_same(
  a: Int,
  one: [Played],
  b: Int,
  other: [Played],
  tables: Size,
) {
  spec (first, second) = (points_at_stake(a, one, tables), points_at_stake(b, other, tables))
  claim first == 0 or second == 0 or first == second
}

// The club's scoring of a deal, which the claims about each screen's figures go by.
spec fn maximum(deal: [Played], scale: Scale) -> Int {
  if deal.size < 2 { return 0 }
  if scale is some(tables) { 2 * (tables - 1) } else { 2 * (deal.size - 1) }
}

spec fn parts_at(deal: [Played], at: Int, side: Side, scale: Scale) -> Int {
  if deal.size < 2 { return 0 }
  match deal[at].outcome {
    :award(split) => maximum(deal, scale) * parts_per_point * percent_due(split, side) / 100
    :points(own) => {
      points = points_among_scores(deal, own, side)
      if scale is some(tables) {
        (points + 1) * tables * parts_per_point / score_count(deal) - parts_per_point
      } else {
        (points + award_count(deal)) * parts_per_point
      }
    }
  }
}

// Two for each other pair in their direction that they beat, and one for a tie.
spec fn points_among_scores(deal: [Played], own: Points, side: Side) -> Int {
  2 * beaten_count(deal, own, side) + tie_count(deal, own) - 1
}

spec fn beaten_count(deal: [Played], own: Points, side: Side) -> Int {
  if side is :north_south {
    deal.count(other => other.outcome is :points(theirs) and theirs < own)
  } else {
    deal.count(other => other.outcome is :points(theirs) and theirs > own)
  }
}

spec fn tie_count(deal: [Played], own: Points) -> Int {
  deal.count(other => other.outcome == :points(own))
}

spec fn score_count(deal: [Played]) -> Int { deal.count(played => played.outcome is :points(_)) }

spec fn award_count(deal: [Played]) -> Int { deal.count(played => played.outcome is :award(_)) }

spec fn percent_due(split: Split, side: Side) -> Int {
  match (split, side) {
    (:fifty_fifty, _) => 50
    (:sixty_forty, :north_south) | (:forty_sixty, :east_west) => 60
    (:forty_sixty, :north_south) | (:sixty_forty, :east_west) => 40
  }
}

pub spec fn took_part(pair: Int, deal: [Played]) -> Bool {
  any played in deal { played.north_south == pair or played.east_west == pair }
}

pub spec fn parts_due(pair: Int, deal: [Played], scale: Scale) -> Int {
  at = deal.find_where(played => played.north_south == pair or played.east_west == pair)
    else return 0
  parts_at(deal, at, if deal[at].north_south == pair { :north_south } else { :east_west }, scale)
}

pub spec fn points_at_stake(pair: Int, deal: [Played], scale: Scale) -> Int {
  if took_part(pair, deal) { maximum(deal, scale) } else { 0 }
}

pub spec fn lists_each_pair_once(deal: [Played]) -> Bool {
  every i, a in deal {
    every j, b in deal {
      a.north_south != b.east_west
        and (i == j or (a.north_south != b.north_south and a.east_west != b.east_west))
    }
  }
}

// This is 0 out of 0 if the pair didn't play the deal.
pub fn tally_of(pair: Int, deal: [Played], scale: Scale) -> Tally {
  claim result.earned_parts == parts_due(pair, deal, scale)
    and result.available == points_at_stake(pair, deal, scale)

  // They get the points for their own line, and for their own side of it.
  claim if lists_each_pair_once(deal) {
    every line, played in deal {
      (if played.north_south == pair { result == tally_at(deal, line, :north_south, scale) })
        and (if played.east_west == pair { result == tally_at(deal, line, :east_west, scale) })
    }
  }

  at = deal.find_where(played => played.has(pair)) else return Tally {}
  tally_at(deal, at, if deal[at].north_south == pair { :north_south } else { :east_west }, scale)
}

// The same for the figures that the screens get, both exactly and as they're shown.
pub proof fn opponents_are_given_the_maximum(
  deal: [Played],
  at: Size,
  scale: Scale,
  ours: Tally,
  theirs: Tally,
) {
  require at < deal.size and lists_each_pair_once(deal) and suits(deal, scale)
  require ours.earned_parts == parts_due(deal[at].north_south, deal, scale)
  require ours.available == points_at_stake(deal[at].north_south, deal, scale)
  require theirs.earned_parts == parts_due(deal[at].east_west, deal, scale)
  require theirs.available == points_at_stake(deal[at].east_west, deal, scale)

  claim ours.available == theirs.available == maximum(deal, scale)
  claim ours.earned_parts + theirs.earned_parts == ours.available * parts_per_point
  claim ours.earned_hundredths() + theirs.earned_hundredths() == 100 * ours.available

  prove ours.earned_parts == parts_at(deal, at, :north_south, scale)
  prove theirs.earned_parts == parts_at(deal, at, :east_west, scale)

  opponents_share_the_maximum(deal, at, scale)
}

pub fn total(pair: Int, deals: [Deal], scale: Scale) -> Tally {
  claim result.earned_parts == deals.sum(deal => parts_due(pair, deal, scale))
  claim result.available == deals.sum(deal => points_at_stake(pair, deal, scale))

  Tally {
    earned_parts: deals.sum(deal => tally_of(pair, deal, scale).earned_parts),
    available: deals.sum(deal => tally_of(pair, deal, scale).available),
  }
}

// `others` is `deals` without one that the pair didn't play.
pub proof fn an_unplayed_deal_is_left_out(
  pair: Int,
  deals: [Deal],
  at: Size,
  others: [Deal],
  scale: Scale,
) {
  require at < deals.size and identical(others, deals.without(at))
  require every played in deals[at] { played.north_south != pair and played.east_west != pair }
  claim if total(pair, deals, scale) returns with_it {
    if total(pair, others, scale) returns without_it { with_it == without_it }
  }
}

pub fn deals_played(pair: Int, deals: [Deal]) -> Int {
  claim result == deals.count(deal => took_part(pair, deal))

  deals.count(deal => deal.any(played => played.has(pair)))
}

pub spec fn has_higher_percentage(a: Tally, b: Tally) -> Bool {
  a.available > 0
    and b.available > 0
    and a.earned_parts * b.available - b.earned_parts * a.available > 0
}

// A pair that had no points available has no place.
pub fn place(own: Tally, field: [Tally]) -> Int? {
  claim (result is none) == (own.available == 0)
  claim if result is some(number) {
    number - 1 == field.count(other => has_higher_percentage(other, own))
  }

  if own.available == 0 { return none }
  1 + field.count(other => other.beats(own))
}

// A higher percentage always gets a better place, and equal percentages share one.
pub proof fn places_follow_percentages(field: [Tally], a: Size, b: Size) {
  require a < field.size and b < field.size

  spec lead =
    field[a].earned_parts * field[b].available - field[b].earned_parts * field[a].available
  claim if place(field[a], field) is some(first) and place(field[b], field) is some(second) {
    (if lead > 0 { first < second }) and (if lead == 0 { first == second })
  }
}
