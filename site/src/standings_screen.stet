// The pairs in order of their percentage, once play has ended.
import icons { Icon }
import ../../src/games
import ../../src/progress { Counts }
import ../../src/standings { Standing }
import ./game_frame { GameFrame }
import ./parts { PairName, TallyBar }
import ./sheet { Sheet, column }
import ./wording { ordinal, out_of, percent }

view StandingsScreen(id: Text) at "/games/{id}/standings" in GameFrame {
  live overview = await Server.games.overview(id)
  live found = await Server.standings.of_game(id)

  if @found is some(shown) {
    <Winners rows={shown.rows.filter(row => row.place?.number == 1)}/>
    <LeftOut counts={shown.counts}/>
    if @overview.plan?.is_scaled == true {
      <p class="muted">
        "This game is scaled (Neuberg), so boards played fewer times weigh the same."
      </p>
    }
    <Ranking game_id={id} rows={shown.rows} my_pair={@overview.my_pair}/>
  } else {
    <div class="empty">
      <Icon name={icons.lock}/>
      <p>"The standings stay hidden until play ends."</p>
    </div>
  }
}

view Winners(rows: List<Standing>) {
  best = rows.first() else return

  <div class="felt banner">
    <Icon name={icons.trophy}/>
    <div>
      <p>
        if rows.size > 1 { "Joint winners" } else { "Winners" }
        ", with {percent(best.tally)}"
      </p>
      for row in rows key row.pair.number { <h2>{row.pair.names}</h2> }
    </div>
  </div>
}

view LeftOut(counts: Counts) {
  unsettled = counts.unconfirmed + counts.disputed

  if unsettled > 0 {
    <p class="alert warning">
      "These standings may change. They leave out {unsettled.with_noun("result", "results")} that the director has yet to settle."
    </p>
  }
  if counts.missing > 0 {
    <p class="muted">
      "{counts.missing.with_noun("result is", "results are")} missing. An unplayed deal is left out of a pair's percentage."
    </p>
  }
}

view Ranking(game_id: Text, rows: List<Standing>, my_pair: Int?) {
  live has_directions = rows.any(row => row.in_direction is not none)
  live columns = [
    column("place", "Place"),
    column("pair", "Pair"),
    column("direction", "Direction", is_extra: true),
    column("boards", "Boards", numeric: true, is_extra: true),
    column("matchpoints", "Matchpoints", numeric: true, is_extra: true),
    column("percentage", "Score", numeric: true),
  ]

  <Sheet
    rows={rows}
    columns={@columns.filter(it => @has_directions or it.field != "direction")}
    label="Ranking"
  >
    view content(row, field) {
      match field {
        "place" => <strong>{row.place.map(place => ordinal(place)) else "–"}</strong>
        "pair" => <a class="row-link" href="/games/{game_id}/scorecards/{row.pair.number}">
          <PairName pair={row.pair} is_mine={row.pair.number == my_pair}/>
        </a>
        "direction" => if row.in_direction is some((side, place)) {
          "{ordinal(place)} {side.short}"
        }
        "boards" => "{row.boards}"
        "matchpoints" => "{out_of(row.tally)}"
        else => <span class="with-bar">
          <TallyBar tally={row.tally}/><strong>{percent(row.tally)}</strong>
        </span>
      }
    }
  </Sheet>
}
