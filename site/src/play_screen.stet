// What a pair has open at the table: where to sit, and the boards of one round.
import ../../src/games
import ../../src/scorecards { Round, Scorecard }
import ./board_card { BoardCard }
import ./game_frame { GameFrame }
import ./opening { is_finished, opening_round }
import ./parts { RoundTabs }

view PlayScreen(id: Text) at "/games/{id}/play" in GameFrame {
  live overview = await Server.games.overview(id)
  live card = await Server.scorecards.mine(id)

  if @overview.stage is :ended {
    <div class="empty">
      <h2>"That's the end of play"</h2>
      <a class="button primary" href="/games/{id}/standings">"See the standings"</a>
    </div>
  } else if @card.round_count is some(count) {
    <Rounds game_id={id} card={@card} count={count}/>
  } else {
    <p class="empty">"You'll see where to sit when play starts."</p>
  }
}

fn awaits_answer(round: Round) -> Bool {
  round.lines.any(
    line => line.entry.status == :entered(round.side.opposite())
      or line.entry.status is some(:disputed(_))
  )
}

// The round only changes when they ask, so that they have time to look at its results.
view Rounds(game_id: Text, card: Scorecard, count: Int) {
  var shown = opening_round(card, count)
  live round = card.rounds.first_where(it => it.number == @shown)

  <RoundTabs count={count} round={edit @shown} opens_at={opening_round(card, count)}>
    for other in card.rounds.filter(it => it.number != @shown and awaits_answer(it))
        key other.number {
      <p class="alert warning row">
        "A result in round {other.number} needs your answer."
        <button class="small end" on.click={@shown = other.number}>
          "Go to round {other.number}"
        </button>
      </p>
    }
    <SeatBanner card={card} round={@round}/>
    if @round is some(playing) {
      <div class="board-cards">
        for line in playing.lines key line.entry.board {
          <BoardCard game_id={game_id} side={playing.side} line={line}/>
        }
      </div>
    }
    if @round.map(it => is_finished(it)) != false {
      if @shown < count {
        <button class="primary next-round" on.click={@shown += 1}>
          "On to round {@shown + 1}"
        </button>
      } else {
        <p class="alert">
          "That was the last round. The standings appear when the director ends play."
        </p>
      }
    }
  </RoundTabs>
}

view SeatBanner(card: Scorecard, round: Round?) {
  <div class="felt banner">
    <div>
      <p>"Pair {card.pair.number}, {card.pair.names}"</p>
      if round is some(playing) {
        <h2>"Table {playing.table}, {playing.side.label}"</h2>
        <p>"against pair {playing.opponents.number}, {playing.opponents.names}"</p>
      } else {
        <h2>"You sit out this round"</h2>
        <p>"The boards that you miss are left out of your percentage."</p>
      }
    </div>
  </div>
}
