// Where each pair sits in each round.
import fields
import extra/data_table
import widgets/tabs
import ../../src/game { NamedPair }
import ../../src/games { Overview }
import ./game_frame { GameFrame }
import ./parts { PairName, board_range }
import ./start_dialog { PlanSummary }

view SeatingScreen(id: Text, edit round: Int = 1) at "/games/{id}/seating" in GameFrame {
  live overview = await Server.games.overview(id)

  if @overview.plan is some(plan) {
    <h2>"{plan.movement.label} movement"</h2>
    <PlanSummary plan={plan} pairs={@overview.pairs.size}/>
    <tabs.Tabs
      id="rounds"
      aria-label="Rounds"
      items={List.filled_by(plan.rounds, at => Int(at + 1))}
      selected={@round}
      on.select={@round = value}
    >
      view label(number) { "Round {number}" }
    </tabs.Tabs>
    <tabs.Panel id="rounds" class="stack">
      if 1 <= @round <= plan.rounds { <RoundSeating overview={@overview} round={@round}/> }
    </tabs.Panel>
  } else {
    <p class="empty">"The pairs are seated when play starts."</p>
  }
}

data SeatedTable { table: Int, north_south: NamedPair, east_west: NamedPair, boards: Text }

SeatedTable is fields.Fields

fn named_pair(overview: Overview, number: Int) -> NamedPair {
  NamedPair { number, names: overview.pairs[number - 1].names }
}

view RoundSeating(overview: Overview, round: Int) {
  live meetings = overview.schedule.filter(meeting => meeting.round == round)
  live rows = @meetings.map(meeting => SeatedTable {
    table: meeting.table,
    north_south: named_pair(overview, meeting.north_south),
    east_west: named_pair(overview, meeting.east_west),
    boards: board_range(meeting.boards),
  })

  live table = data_table.table(
    @rows,
    row => "{row.table}",
    [
      data_table.column("at", "Table", has_data: false),
      data_table.column("north_south.names", "North–South"),
      data_table.column("east_west.names", "East–West"),
      data_table.column("boards", "Boards", sortable: false),
    ],
    is_paged: false,
  )

  <data_table.Table table={@table} label="Seats in round {round}">
    view cell(row, field) {
      match field {
        "at" => "Table {row.table}"
        "north_south.names" => <PairName
          pair={row.north_south}
          is_mine={row.north_south.number == overview.my_pair}
        />
        "east_west.names" => <PairName
          pair={row.east_west}
          is_mine={row.east_west.number == overview.my_pair}
        />
        else => "{row.boards}"
      }
    }
  </data_table.Table>
  for at, pair in overview.pairs if @meetings.all(meeting => meeting.side_of(at + 1) is none) {
    <p class="muted">"{pair.names} sit out."</p>
  }
}
