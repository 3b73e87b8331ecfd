// Where each pair sits in each round.
import ../../src/game { NamedPair }
import ../../src/games { Overview }
import ./game_frame { GameFrame }
import ./parts { PairName, RoundTabs }
import ./plan_summary { PlanSummary }
import ./sheet { Sheet, column }
import ./wording { board_range }

view SeatingScreen(id: Text, edit round: Int = 1) at "/games/{id}/seating" in GameFrame {
  live overview = await Server.games.overview(id)

  if @overview.plan is some(plan) {
    <RoundTabs count={plan.rounds} round={edit @round} opens_at={1}>
      <RoundSeating overview={@overview} round={@round}/>
    </RoundTabs>
    <h2>"{plan.movement.label} movement"</h2>
    <PlanSummary plan={plan} pairs={@overview.pairs.size} schedule={@overview.schedule}/>
  } else {
    <p class="empty">"The pairs are seated when play starts."</p>
  }
}

view RoundSeating(overview: Overview, round: Int) {
  live meetings = overview.schedule.filter(meeting => meeting.round == round)
  live columns = [
    column("table", "Table"),
    column("north_south", "North–South"),
    column("east_west", "East–West"),
    column("boards", "Boards", numeric: true),
  ]

  <Sheet rows={@meetings} columns={@columns} label="Seats in round {round}">
    view content(meeting, field) {
      match field {
        "table" => <strong>{meeting.table}</strong>
        "north_south" => <PairInSeat overview={overview} number={meeting.north_south}/>
        "east_west" => <PairInSeat overview={overview} number={meeting.east_west}/>
        else => "{board_range(meeting.boards)}"
      }
    }
  </Sheet>
  for at, pair in overview.pairs if @meetings.all(meeting => meeting.side_of(at + 1) is none) {
    <p class="muted">"{pair.names} sit out."</p>
  }
}

view PairInSeat(overview: Overview, number: Int) {
  pair = NamedPair { number, names: overview.pairs[number - 1].names }

  <PairName pair={pair} is_mine={number == overview.my_pair} on_phone={:names}/>
}
