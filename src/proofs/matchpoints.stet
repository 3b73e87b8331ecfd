// The counting and the arithmetic behind the claims in matchpoints.stet.
part of matchpoints

// Each score on the deal is above this one, below it or level with it, as it is with itself.
proof fn a_score_is_among_the_scores(deal: [Played], at: Size) {
  require at < deal.size
  claim score_count(deal) + award_count(deal) == deal.size
  claim if deal[at].outcome is :points(own) {
    tie_count(deal, own) >= 1
      and beaten_count(deal, own, :north_south)
          + beaten_count(deal, own, :east_west)
          + tie_count(deal, own)
        == score_count(deal)
  }
}

proof fn parts_divide_evenly(multiple: Int, scores: Int) {
  require 1 <= scores <= max_tables and multiple >= 0
  claim multiple * (parts_per_point / scores) * scores == multiple * parts_per_point by {
    cases scores
  }

  claim multiple * (parts_per_point / scores) == multiple * parts_per_point / scores by {
    cases scores
  }
}

proof fn scaling_is_exact(deal: [Played], at: Size, side: Side, scale: Scale) {
  require at < deal.size and suits(deal, scale)
  claim if scale is some(tables) and deal.size >= 2 and deal[at].outcome is :points(own) {
    multiple = (points_among_scores(deal, own, side) + 1) * tables
    parts = parts_at(deal, at, side, scale) + parts_per_point
    parts == multiple * (parts_per_point / score_count(deal))
      and parts * score_count(deal) == multiple * parts_per_point
  }

  a_score_is_among_the_scores(deal, at)
  if scale is some(tables) and deal[at].outcome is :points(own) {
    parts_divide_evenly((points_among_scores(deal, own, side) + 1) * tables, score_count(deal))
  }
}

proof fn no_side_gets_less_than_nothing(deal: [Played], at: Size, side: Side, scale: Scale) {
  require at < deal.size and suits(deal, scale)
  claim parts_at(deal, at, side, scale) >= 0

  a_score_is_among_the_scores(deal, at)
  scaling_is_exact(deal, at, side, scale)
}
