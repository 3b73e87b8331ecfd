// A plan in words, for "Start play" and the seating.
import ../../share/movement { Meeting, Plan, most_tables, table_count }

// The figures come from the schedule, since a sit-out or a short evening can leave a table or some
// boards unused.
pub view PlanSummary(plan: Plan, pairs: Size, schedule: List<Meeting>) {
  live tables = Set.of(schedule.map(meeting => meeting.table)).size
  live last_board =
    schedule.flat_map(meeting => meeting.boards).max() else panic("a schedule has boards")
  live boards_each = List.filled_by(pairs, at => {
    plan.boards_per_round * schedule.count(meeting => meeting.side_of(at + 1) is not none)
  })

  <ul class="plan muted">
    <li>
      "{@tables} tables use boards 1 to {@last_board}. Each pair plays {one_of(@boards_each)}."
    </li>
    match plan.movement {
      :howell => <li>"Pairs change tables and directions between rounds."</li>
      :mitchell => <li>"North–South stay. East–West move up a table, and the boards move down."</li>
    }
    if plan.movement.has_skip(pairs) and plan.rounds > table_count(pairs) / 2 {
      <li>"East–West skip a table after round {table_count(pairs) / 2}."</li>
    }
    if plan.movement.shares_boards(pairs) { <li>"The tables share each round's boards."</li> }
    if pairs % 2 == 1 { <li>"One pair sits out each round."</li> }
    if plan.is_scaled {
      <li>
        "This game is scaled (Neuberg), so each board's maximum is {2 * (most_tables(schedule) - 1)}."
      </li>
    }
  </ul>
}

// As in "6 or 9".
fn one_of(counts: [Int]) -> Text { Set.of(counts.sorted()).map(count => "{count}").join(" or ") }
