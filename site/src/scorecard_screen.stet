// All of one pair's results, board by board.
import ../../share/board { Side }
import ../../src/game { NamedPair }
import ../../src/scorecards { Line, Scorecard }
import ./game_frame { GameFrame }
import ./parts { EntryText, PairName, TallyBar }
import ./sheet { Sheet, column }
import ./wording { figure_for, ordinal, out_of, percent }

view ScorecardScreen(id: Text, pair: Int) at "/games/{id}/scorecards/{pair}" in GameFrame {
  live card = await Server.scorecards.of_pair(id, pair)

  <h2><PairName pair={@card.pair}/></h2>
  if @card.standing is some(standing) {
    <dl class="stats">
      <div><dt>"Place"</dt><dd>{standing.place.map(place => ordinal(place)) else "–"}</dd></div>
      <div><dt>"Score"</dt><dd>{percent(standing.tally)}</dd></div>
      <div>
        <dt>"Matchpoints"</dt><dd>{out_of(standing.tally)}</dd>
      </div>
      <div><dt>"Boards played"</dt><dd>{standing.boards}</dd></div>
    </dl>
  }
  <Results game_id={id} card={@card}/>
}

data Row { side: Side, opponents: NamedPair, line: Line }

view Results(game_id: Text, card: Scorecard) {
  live rows = card.rounds.flat_map(round => round.lines.map(line => Row {
    side: round.side,
    opponents: round.opponents,
    line,
  }))

  live columns = [
    column("board", "Board"),
    column("side", "Sitting", is_extra: true),
    column("against", "Against", is_extra: true),
    column("contract", "Contract"),
    column("points", "Score", numeric: true),
    column("matchpoints", "Matchpoints", numeric: true),
  ]

  <Sheet rows={@rows} columns={@columns} label="Results" empty="Results appear once play starts.">
    view content(row, field) {
      Line { entry, is_doubtful, tally } = row.line
      match field {
        "board" => <a
          class="row-link"
          href="/games/{game_id}/boards/{entry.board}"
          aria-label="Board {entry.board}"
        >
          {entry.board}
        </a>
        "side" => "{row.side.short}"
        "against" => <PairName pair={row.opponents}/>
        "contract" => <EntryText entry={entry} is_doubtful={is_doubtful}/>
        "points" => if entry.score is some(shown) { {figure_for(row.side, shown, entry.board)} }
        else => if tally.available > 0 {
          <span class="with-bar">
            <TallyBar tally={tally}/><strong>{out_of(tally)}</strong>
          </span>
        }
      }
    }
  </Sheet>
}
