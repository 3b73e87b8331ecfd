// The pairs in order of their percentage, once play has ended.
import fields
import icons { Icon }
import extra/data_table
import ../../share/tally { Tally }
import ../../src/game { NamedPair }
import ../../src/games
import ../../src/progress { Counts }
import ../../src/standings { Standing }
import ./game_frame { GameFrame }
import ./parts { PairName, TallyBar }
import ./wording { ordinal, percent }

view StandingsScreen(id: Text) at "/games/{id}/standings" in GameFrame {
  live overview = await Server.games.overview(id)
  live found = await Server.standings.of_game(id)

  if @found is some(shown) {
    <Winners rows={shown.rows.filter(row => row.place?.number == 1)}/>
    <LeftOut counts={shown.counts}/>
    <Ranking game_id={id} rows={shown.rows} my_pair={@overview.my_pair}/>
  } else {
    <div class="empty">
      <Icon name={icons.lock}/>
      <p>"The standings stay hidden until play ends."</p>
    </div>
  }
}

view Winners(rows: List<Standing>) {
  best = rows.first() else return

  <div class="felt banner">
    <Icon name={icons.trophy}/>
    <div>
      <p>
        if rows.size > 1 { "Joint winners" } else { "Winners" }
        ", with {percent(best.tally)}"
      </p>
      for row in rows key row.pair.number { <h2>{row.pair.names}</h2> }
    </div>
  </div>
}

view LeftOut(counts: Counts) {
  unsettled = counts.unconfirmed + counts.disputed

  if unsettled > 0 {
    <p class="alert warning">
      "These standings may change. They leave out {unsettled.with_noun("result", "results")} that the director has yet to settle."
    </p>
  }
  if counts.missing > 0 {
    <p class="muted">
      "{counts.missing.with_noun("result was", "results were")} never entered. An unplayed deal is left out of a pair's percentage."
    </p>
  }
}

data Row { place: Text, in_direction: Text, pair: NamedPair, boards: Int, tally: Tally }

Row is fields.Fields

fn Row.of(standing: Standing) -> Row {
  Row {
    place: standing.place.map(place => ordinal(place)) else "–",
    in_direction: standing.in_direction.map(((side, place)) => "{ordinal(place)} {side.short}")
      else "",
    pair: standing.pair,
    boards: standing.boards,
    tally: standing.tally,
  }
}

view Ranking(game_id: Text, rows: List<Standing>, my_pair: Int?) {
  live columns = [
    data_table.column("place", "Place", sortable: false),
    data_table.column("pair.names", "Pair", sortable: false, cell_class: "wrap"),
    data_table.column(
      "in_direction",
      "Direction",
      sortable: false,
      hidden: rows.all(row => row.in_direction is none),
      cell_class: "wide-only",
    ),
    data_table.column("boards", "Boards", sortable: false, cell_class: "wide-only"),
    data_table.column(
      "matchpoints",
      "Matchpoints",
      numeric: true,
      cell_class: "wide-only",
      has_data: false,
    ),
    data_table.column("percentage", "Score", numeric: true, has_data: false),
  ]
  live table = data_table.table(
    rows.map(it => Row.of(it)),
    row => "{row.pair.number}",
    @columns,
    is_paged: false,
  )

  <data_table.Table table={@table} label="Ranking" cards={false}>
    view cell(row, field) {
      match field {
        "pair.names" => <a class="row-link" href="/games/{game_id}/scorecards/{row.pair.number}">
          <PairName pair={row.pair} is_mine={row.pair.number == my_pair}/>
        </a>
        "matchpoints" => "{row.tally.earned} of {row.tally.available}"
        "percentage" => <span class="with-bar">
          <TallyBar tally={row.tally}/><strong>{percent(row.tally)}</strong>
        </span>
        else => "{@table.cell_text(row, field)}"
      }
    }
  </data_table.Table>
}
