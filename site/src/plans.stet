// The plan that a director is offered for a number of pairs, and how it follows that number.
import ../../share/board { max_boards }
import ../../share/movement { Count, Movement, Plan, max_pairs, min_pairs }

// Most clubs play about this many boards in an evening.
const usual_boards = 24

pub fn most_boards_per_round(chosen: Movement, pairs: Size) -> Int {
  max_boards / chosen.board_sets(pairs)
}

pub fn usual_movement(pairs: Size) -> Movement {
  if pairs <= 12 { :howell } else { :mitchell }
}

pub fn usual_plan(chosen: Movement, pairs: Size) -> Plan {
  rounds = chosen.most_rounds(pairs)
  boards = min((usual_boards + rounds / 2) / rounds, most_boards_per_round(chosen, pairs))
  Plan { movement: chosen, rounds: Count(rounds), boards_per_round: Count(boards) }
}

// Replaces each choice that doesn't suit this many pairs with the nearest one that does.
pub fn refitted(plan: Plan, pairs: Size) -> Plan {
  require min_pairs <= pairs <= max_pairs
  claim result.problem(pairs) is none and result.is_scaled == plan.is_scaled

  // No choice is replaced if it could have stayed.
  claim if plan.movement.suits(pairs) { result.movement == plan.movement }
  claim if Plan { ..result, rounds: plan.rounds }.problem(pairs) is none {
    result.rounds == plan.rounds
  }

  claim if Plan { ..result, boards_per_round: plan.boards_per_round }.problem(pairs) is none {
    result.boards_per_round == plan.boards_per_round
  }

  fitting = if plan.movement.suits(pairs) { plan.movement } else { usual_movement(pairs) }
  Plan {
    ..plan,
    movement: fitting,
    rounds: Count(plan.rounds.clamp(fitting.fewest_rounds(pairs), fitting.most_rounds(pairs))),
    boards_per_round: Count(min(plan.boards_per_round, most_boards_per_round(fitting, pairs))),
  }
}
