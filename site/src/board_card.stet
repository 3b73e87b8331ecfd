// One of a round's boards, where the pair enters its result or answers their opponents' entry.
import calls { Seen }
import widgets/dialog
import ../../share/board { Side }
import ../../share/entry { Entry }
import ../../src/results
import ../../src/scorecards { Line }
import ./parts { BoardFace, ContractText, DoubtBadge, TallyBar, board_facts }
import ./score_draft { Mode, ScoreDraft }
import ./score_fields { ScoreFields }
import ./wording { figure_for, out_of }

// Most people enter every board in the same way.
var usual_mode = Mode.contract

pub view BoardCard(game_id: Text, side: Side, line: Line) {
  live entry = line.entry
  live number = @entry.board

  // This is the entry as it was when the dialog opened.
  var replacing: Entry? = none

  <article
    class="card board-card"
    id="board-{@number}"
    class.my-turn={@entry.status == :entered(side.opposite())}
  >
    <div class="board-heading">
      <BoardFace board={@number}/>
      <div>
        <h3>"Board {@number}"</h3>
        <p class="muted">
          if @entry.score is some(saved) and saved is :contract(_) | :points(0) | :award(_) {
            <ContractText score={saved}/>
          } else {
            {board_facts(@number)}
          }
        </p>
        if line.is_doubtful { <DoubtBadge/> }
      </div>
      if @entry.score is some(saved) {
        <strong class="points">{figure_for(side, saved, @number)}</strong>
      }
    </div>
    match @entry.status {
      none => <button
        class="primary"
        aria-label="Enter result of board {@number}"
        on.click={@replacing = @entry}
      >
        "Enter result"
      </button>
      some(:entered(by)) if by == side => {
        <p class="status warning">"Waiting for your opponents to confirm"</p>
        <button aria-label="Change board {@number}" on.click={@replacing = @entry}>"Change"</button>
      }
      some(:entered(_)) => {
        <p>"Your opponents entered this. Is it right?"</p>
        <Answers game_id={game_id} entry={@entry}/>
      }
      some(:disputed(by)) => {
        <p class="status danger">"Disputed. Enter it again, or call the director."</p>
        <button aria-label="Enter again board {@number}" on.click={@replacing = @entry}>
          "Enter again"
        </button>
        if by != side { <Answers game_id={game_id} entry={@entry}/> }
      }
      some(:confirmed) => <Comparison game_id={game_id} line={line} label="Confirmed"/>
      some(:ruled) => <Comparison game_id={game_id} line={line} label="Set by the director"/>
      some(:not_played) => <p class="muted">"Not played, so it's left out of your percentage."</p>
    }
  </article>
  if @replacing is some(seen) {
    <EntryDialog game_id={game_id} side={side} seen={seen} on.close={@replacing = none}/>
  }
}

view Comparison(game_id: Text, line: Line, label: Str) {
  <div class="row">
    <span class="status success">{label}</span>
    <a
      class="end"
      href="/games/{game_id}/boards/{line.entry.board}"
      aria-label="All results of board {line.entry.board}"
    >
      "All results"
    </a>
  </div>
  <div class="stack" style.gap="0.25rem">
    <TallyBar tally={line.tally}/>
    <small class="muted">
      if line.tally.available == 0 {
        "No other table has a result yet."
      } else {
        "{out_of(line.tally)} matchpoints so far"
      }
    </small>
  </div>
}

view Answers(game_id: Text, entry: Entry) {
  live decision = calls.deciding_on(entry)
  live is_disputed = entry.status is some(:disputed(_))

  <div class="answers">
    <button
      class.primary={not @is_disputed}
      aria-label="Confirm board {entry.board}"
      on.click={await Server.results.confirm(game_id, @decision.seen)}
    >
      if @is_disputed { "Confirm after all" } else { "Confirm" }
    </button>
    if not @is_disputed {
      <button
        aria-label="Dispute board {entry.board}"
        on.click={await Server.results.dispute(game_id, @decision.seen)}
      >
        "Dispute"
      </button>
    }
  </div>
}

view EntryDialog(game_id: Text, side: Side, seen: Entry, on.close) {
  var draft = if seen.score is some(saved) {
    ScoreDraft.of(saved)
  } else {
    ScoreDraft { mode: @usual_mode }
  }

  <dialog.Dialog aria-label="Result of board {seen.board}" on.close={on.close()}>
    <form
      data-never-store=""
      on.submit={
        // allow(unchecked-edit): `seen` is a copy from when the dialog opened.
        await Server.results.enter(game_id, Seen.of(seen), @draft.finish())
        if @draft.mode is not :passed_out { @usual_mode = @draft.mode }
        on.close()
      }
    >
      <hgroup>
        <h2>"Board {seen.board}"</h2>
        <p>"You're {side.short} · {board_facts(seen.board)}"</p>
      </hgroup>
      <ScoreFields draft={edit @draft} board={seen.board} side={side}/>
      <footer>
        <button type="button" on.click={on.close()}>"Cancel"</button>
        <button class="primary">"Send to opponents"</button>
      </footer>
    </form>
  </dialog.Dialog>
}
