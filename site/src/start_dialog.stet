// The director chooses a movement, and starts play.
import calls
import router
import widgets/dialog
import ../../share/board { max_boards }
import ../../share/movement {
  Count, Meeting, Movement, Plan, max_pairs, min_pairs, most_tables, table_count,
}
import ../../src/games { Overview }
import ../../src/stages

// Most clubs play about this many boards in an evening.
const usual_boards = 24

fn most_boards_per_round(chosen: Movement, pairs: Size) -> Int {
  max_boards / chosen.board_sets(pairs)
}

fn usual_movement(pairs: Size) -> Movement {
  if pairs <= 12 { :howell } else { :mitchell }
}

fn usual_plan(chosen: Movement, pairs: Size) -> Plan {
  rounds = chosen.most_rounds(pairs)
  boards = min((usual_boards + rounds / 2) / rounds, most_boards_per_round(chosen, pairs))
  Plan { movement: chosen, rounds: Count(rounds), boards_per_round: Count(boards) }
}

// Replaces each choice that doesn't suit this many pairs with the nearest one that does.
fn refitted(plan: Plan, pairs: Size) -> Plan {
  require min_pairs <= pairs <= max_pairs
  claim result.problem(pairs) is none and result.is_scaled == plan.is_scaled

  // No choice is replaced if it could have stayed.
  claim if plan.movement.suits(pairs) { result.movement == plan.movement }
  claim if Plan { ..result, rounds: plan.rounds }.problem(pairs) is none {
    result.rounds == plan.rounds
  }

  claim if Plan { ..result, boards_per_round: plan.boards_per_round }.problem(pairs) is none {
    result.boards_per_round == plan.boards_per_round
  }

  fitting = if plan.movement.suits(pairs) { plan.movement } else { usual_movement(pairs) }
  Plan {
    ..plan,
    movement: fitting,
    rounds: Count(plan.rounds.clamp(fitting.fewest_rounds(pairs), fitting.most_rounds(pairs))),
    boards_per_round: Count(min(plan.boards_per_round, most_boards_per_round(fitting, pairs))),
  }
}

// It stays open while pairs come and go, even if too few are left, so that the choices aren't lost.
pub view StartDialog(overview: Overview, on.close) {
  live pairs = overview.pairs.size
  live has_enough = @pairs >= min_pairs
  live decision = calls.deciding_on(overview.pairs.map(pair => pair.id))
  var plan = usual_plan(usual_movement(overview.pairs.size), overview.pairs.size)
  var was_refitted = false

  task refit {
    run while @has_enough and @plan.problem(@pairs) is not none

    @plan = refitted(@plan, @pairs)
    @was_refitted = true
  }

  <dialog.Dialog aria-label="Choose a movement" on.close={on.close()}>
    <form
      on.submit={
        await Server.stages.start_play(overview.id, @decision.seen, @plan)
        router.push("/games/{overview.id}/seating")
      }
    >
      <h2>"Choose a movement for {@pairs.with_noun("pair", "pairs")}"</h2>
      if overview.my_pair is some(number) {
        <p class="alert warning">
          "You're playing in {overview.pairs[number - 1].names}. You can't see or correct a board until your own result on it is confirmed."
        </p>
      }
      if @has_enough {
        if @was_refitted {
          <p class="alert warning" role="status">
            "Your choice had to change to suit the number of pairs. It's now a {@plan.movement.label} of {@plan.rounds} rounds of {@plan.boards_per_round.with_noun("board", "boards")}."
          </p>
        }
        <PlanFields plan={edit @plan} pairs={@pairs} on.choose={@was_refitted = false}/>
      } else {
        <p class="muted" role="status">"It takes {min_pairs} pairs to play."</p>
      }
      <footer>
        <button type="button" on.click={on.close()}>"Cancel"</button>
        <button class="primary" disabled={not @has_enough}>"Seat the pairs"</button>
      </footer>
    </form>
  </dialog.Dialog>
}

// `on.choose` hears when they choose a movement, or a number of rounds or boards.
view PlanFields(edit plan: Plan, pairs: Size, on.choose) {
  <div class="segmented" role="group" aria-label="Movement">
    for choice in Movement.all.filter(it => it.suits(pairs)) key choice {
      <button
        type="button"
        aria-pressed={choice == @plan.movement}
        on.click={
          @plan = Plan { ..usual_plan(choice, pairs), is_scaled: @plan.is_scaled }
          on.choose()
        }
      >
        {choice.label}
      </button>
    }
  </div>
  <label>
    "Rounds"
    <select value={edit @plan.rounds} on.change={on.choose()}>
      for count in @plan.movement.fewest_rounds(pairs)..=@plan.movement.most_rounds(pairs) {
        <option value={count}>{count}</option>
      }
    </select>
  </label>
  <label>
    "Boards in each round"
    <select value={edit @plan.boards_per_round} on.change={on.choose()}>
      for count in 1..=most_boards_per_round(@plan.movement, pairs) {
        <option value={count}>{count}</option>
      }
    </select>
  </label>
  <label>
    <input type="checkbox" checked={edit @plan.is_scaled}/>
    "Scale boards played fewer times (Neuberg)"
  </label>
  if @plan.problem(pairs) is none {
    <PlanSummary plan={@plan} pairs={pairs} schedule={@plan.schedule(pairs)}/>
  }
}

// The figures come from the schedule, since a sit-out or a short evening can leave a table or some
// boards unused.
pub view PlanSummary(plan: Plan, pairs: Size, schedule: List<Meeting>) {
  live tables = Set.of(schedule.map(meeting => meeting.table)).size
  live last_board =
    schedule.flat_map(meeting => meeting.boards).max() else panic("a schedule has boards")
  live boards_each = List.filled_by(pairs, at => {
    plan.boards_per_round * schedule.count(meeting => meeting.side_of(at + 1) is not none)
  })

  <ul class="plan muted">
    <li>
      "{@tables} tables use boards 1 to {@last_board}. Each pair plays {one_of(@boards_each)}."
    </li>
    match plan.movement {
      :howell => <li>"Pairs change tables and directions between rounds."</li>
      :mitchell => <li>"North–South stay. East–West move up a table, and the boards move down."</li>
    }
    if plan.movement.has_skip(pairs) and plan.rounds > table_count(pairs) / 2 {
      <li>"East–West skip a table after round {table_count(pairs) / 2}."</li>
    }
    if plan.movement.shares_boards(pairs) { <li>"The tables share each round's boards."</li> }
    if pairs % 2 == 1 { <li>"One pair sits out each round."</li> }
    if plan.is_scaled {
      <li>
        "This game is scaled (Neuberg), so each board's maximum is {2 * (most_tables(schedule) - 1)}."
      </li>
    }
  </ul>
}

// As in "6 or 9".
fn one_of(counts: [Int]) -> Text { Set.of(counts.sorted()).map(count => "{count}").join(" or ") }
