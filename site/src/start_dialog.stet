// The director chooses a movement, and starts play.
import calls
import router
import widgets/dialog
import ../../share/board { max_boards }
import ../../share/movement { Count, Meeting, Movement, Plan, most_tables, table_count }
import ../../src/games { Overview }
import ../../src/stages

// Most clubs play about this many boards in an evening.
const usual_boards = 24

fn most_boards_per_round(chosen: Movement, pairs: Size) -> Int {
  max_boards / chosen.board_sets(pairs)
}

fn usual_plan(chosen: Movement, pairs: Size) -> Plan {
  rounds = chosen.most_rounds(pairs)
  boards = min((usual_boards + rounds / 2) / rounds, most_boards_per_round(chosen, pairs))
  Plan { movement: chosen, rounds: Count(rounds), boards_per_round: Count(boards) }
}

pub view StartDialog(overview: Overview, on.close) {
  live pairs = overview.pairs.size
  live decision = calls.deciding_on(overview.pairs.map(pair => pair.id))
  var plan =
    usual_plan(if overview.pairs.size <= 12 { :howell } else { :mitchell }, overview.pairs.size)

  <dialog.Dialog aria-label="Choose a movement" on.close={on.close()}>
    <form
      on.submit={
        await Server.stages.start_play(overview.id, @decision.seen, @plan)
        router.push("/games/{overview.id}/seating")
      }
    >
      <h2>"Choose a movement for {@pairs} pairs"</h2>
      if overview.my_pair is some(number) {
        <p class="alert warning">
          "You're playing in {overview.pairs[number - 1].names}. You can't see or correct a board until your own result on it is confirmed."
        </p>
      }
      <div class="segmented" role="group" aria-label="Movement">
        for choice in Movement.all.filter(it => it.suits(@pairs)) key choice {
          <button
            type="button"
            aria-pressed={choice == @plan.movement}
            on.click={@plan = Plan { ..usual_plan(choice, @pairs), is_scaled: @plan.is_scaled }}
          >
            {choice.label}
          </button>
        }
      </div>
      <label>
        "Rounds"
        <select value={edit @plan.rounds}>
          for count in @plan.movement.fewest_rounds(@pairs)..=@plan.movement.most_rounds(@pairs) {
            <option value={count}>{count}</option>
          }
        </select>
      </label>
      <label>
        "Boards in each round"
        <select value={edit @plan.boards_per_round}>
          for count in 1..=most_boards_per_round(@plan.movement, @pairs) {
            <option value={count}>{count}</option>
          }
        </select>
      </label>
      <label>
        <input type="checkbox" checked={edit @plan.is_scaled}/>
        "Scale boards played fewer times (Neuberg)"
      </label>
      if @plan.problem(@pairs) is none {
        <PlanSummary plan={@plan} pairs={@pairs} schedule={@plan.schedule(@pairs)}/>
      }
      <footer>
        <button type="button" on.click={on.close()}>"Cancel"</button>
        <button class="primary">"Seat the pairs"</button>
      </footer>
    </form>
  </dialog.Dialog>
}

// The figures come from the schedule, since a sit-out or a short evening can leave a table or some
// boards unused.
pub view PlanSummary(plan: Plan, pairs: Size, schedule: List<Meeting>) {
  live tables = Set.of(schedule.map(meeting => meeting.table)).size
  live last_board =
    schedule.flat_map(meeting => meeting.boards).max() else panic("a schedule has boards")
  live boards_each = List.filled_by(pairs, at => {
    plan.boards_per_round * schedule.count(meeting => meeting.side_of(at + 1) is not none)
  })

  <ul class="plan muted">
    <li>
      "{@tables} tables use boards 1 to {@last_board}. Each pair plays {one_of(@boards_each)}."
    </li>
    match plan.movement {
      :howell => <li>"Pairs change tables and directions between rounds."</li>
      :mitchell => <li>"North–South stay. East–West move up a table, and the boards move down."</li>
    }
    if plan.movement.has_skip(pairs) and plan.rounds > table_count(pairs) / 2 {
      <li>"East–West skip a table after round {table_count(pairs) / 2}."</li>
    }
    if plan.movement.shares_boards(pairs) { <li>"The tables share each round's boards."</li> }
    if pairs % 2 == 1 { <li>"One pair sits out each round."</li> }
    if plan.is_scaled {
      <li>
        "This game is scaled (Neuberg), so each board's maximum is {2 * (most_tables(schedule) - 1)}."
      </li>
    }
  </ul>
}

// As in "6 or 9".
fn one_of(counts: [Int]) -> Text { Set.of(counts.sorted()).map(count => "{count}").join(" or ") }
