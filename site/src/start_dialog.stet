// The director chooses a movement, and starts play.
import calls
import router
import widgets/dialog
import ../../share/movement { Movement, Plan, min_pairs }
import ../../src/games { Overview }
import ../../src/stages
import ./plan_summary { PlanSummary }
import ./plans { most_boards_per_round, refitted, usual_movement, usual_plan }

// It stays open while pairs come and go, even if too few are left, so that the choices aren't lost.
pub view StartDialog(overview: Overview, on.close) {
  live pairs = overview.pairs.size
  live has_enough = @pairs >= min_pairs
  live decision = calls.deciding_on(overview.pairs.map(pair => pair.id))
  var plan = usual_plan(usual_movement(overview.pairs.size), overview.pairs.size)
  var was_refitted = false

  task refit {
    run while @has_enough and @plan.problem(@pairs) is not none

    @plan = refitted(@plan, @pairs)
    @was_refitted = true
  }

  <dialog.Dialog aria-label="Choose a movement" on.close={on.close()}>
    <form
      on.submit={
        await Server.stages.start_play(overview.id, @decision.seen, @plan)
        router.push("/games/{overview.id}/seating")
      }
    >
      <h2>"Choose a movement for {@pairs.with_noun("pair", "pairs")}"</h2>
      if overview.my_pair is some(number) {
        <p class="alert warning">
          "You're playing in {overview.pairs[number - 1].names}. You can't see or correct a board until your own result on it is confirmed."
        </p>
      }
      if @has_enough {
        if @was_refitted {
          <p class="alert warning" role="status">
            "Your choice had to change to suit the number of pairs. It's now a {@plan.movement.label} of {@plan.rounds} rounds of {@plan.boards_per_round.with_noun("board", "boards")}."
          </p>
        }
        <PlanFields plan={edit @plan} pairs={@pairs} on.choose={@was_refitted = false}/>
      } else {
        <p class="muted" role="status">"It takes {min_pairs} pairs to play."</p>
      }
      <footer>
        <button type="button" on.click={on.close()}>"Cancel"</button>
        <button class="primary" disabled={not @has_enough}>"Seat the pairs"</button>
      </footer>
    </form>
  </dialog.Dialog>
}

// `on.choose` hears when they choose a movement, or a number of rounds or boards.
view PlanFields(edit plan: Plan, pairs: Size, on.choose) {
  <div class="segmented" role="group" aria-label="Movement">
    for choice in Movement.all.filter(it => it.suits(pairs)) key choice {
      <button
        type="button"
        aria-pressed={choice == @plan.movement}
        on.click={
          @plan = Plan { ..usual_plan(choice, pairs), is_scaled: @plan.is_scaled }
          on.choose()
        }
      >
        {choice.label}
      </button>
    }
  </div>
  <label>
    "Rounds"
    <select value={edit @plan.rounds} on.change={on.choose()}>
      for count in @plan.movement.fewest_rounds(pairs)..=@plan.movement.most_rounds(pairs) {
        <option value={count}>{count}</option>
      }
    </select>
  </label>
  <label>
    "Boards in each round"
    <select value={edit @plan.boards_per_round} on.change={on.choose()}>
      for count in 1..=most_boards_per_round(@plan.movement, pairs) {
        <option value={count}>{count}</option>
      }
    </select>
  </label>
  <label>
    <input type="checkbox" checked={edit @plan.is_scaled}/>
    "Scale boards played fewer times (Neuberg)"
  </label>
  if @plan.problem(pairs) is none {
    <PlanSummary plan={@plan} pairs={pairs} schedule={@plan.schedule(pairs)}/>
  }
}
