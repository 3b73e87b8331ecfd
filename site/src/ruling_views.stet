// A director's corrections, and the record of them.
import calls { Seen }
import locale
import widgets/dialog
import widgets/toasts
import ../../share/board { BoardNumber }
import ../../share/entry { Entry }
import ../../share/score { Score, Split }
import ../../src/rulings
import ../../src/table_result { NewResult, OldResult }
import ../../src/travellers { Source }
import ./layout { Field }
import ./parts { ContractText }
import ./ruling_draft { RulingDraft, RulingKind }
import ./score_fields { Choices, ScoreFields }
import ./wording { figure_for, split_text }

pub view RulingButton(entry: Entry, on.click) {
  live verb = match entry.status {
    none => "Enter"
    some(status) => if status.is_settled() { "Correct" } else { "Settle" }
  }

  <button class="small" aria-label="{@verb} table {entry.table}" on.click={on.click()}>
    {@verb}
  </button>
}

// `source` is as it was when the dialog opened.
pub view RulingDialog(game_id: Text, source: Source, on.close) {
  live seen = source.entry
  var draft = RulingDraft.of(@seen)

  <dialog.Dialog aria-label="Set a result" on.close={on.close()}>
    <form
      data-never-store=""
      on.submit={
        done = @draft.kind.done
        // allow(unchecked-edit): `seen` is a copy from when the dialog opened.
        as_opened = Seen.of(@seen)
        match @draft.finish() {
          :score(ruled) => await Server.rulings.set_result(game_id, as_opened, ruled, form)
          :not_played => await Server.rulings.set_result(game_id, as_opened, none, form)
          :cleared => await Server.rulings.clear_result(game_id, as_opened, form)
        }

        toasts.show("Board {@seen.board} at table {@seen.table} is {done}.", kind: :success)
        on.close()
      }
    >
      <hgroup>
        <h2>"Board {@seen.board} at table {@seen.table}"</h2>
        <p>"{source.north_south.names} (N–S) against {source.east_west.names}"</p>
      </hgroup>
      <div class="segmented" role="group" aria-label="Kind of result">
        for kind in RulingKind.all.filter(it => it is not :clearing or source.may_clear) key kind {
          <button type="button" aria-pressed={kind == @draft.kind} on.click={@draft.kind = kind}>
            {kind.label}
          </button>
        }
      </div>
      match @draft.kind {
        :score => <ScoreFields draft={edit @draft.score} board={@seen.board} side={none}/>
        :award => <AwardFields split={edit @draft.split}/>
        :not_played => <p class="muted">"This board is left out of both pairs' percentages."</p>
        :clearing => <p class="muted">
          "This table will have no result. The board is closed to its pairs until they've entered and confirmed one."
        </p>
      }
      <Field label="Reason (optional)" name="reason" autocomplete="off"/>
      <footer>
        <button type="button" on.click={on.close()}>"Cancel"</button>
        <button class="primary">{@draft.kind.button}</button>
      </footer>
    </form>
  </dialog.Dialog>
}

view AwardFields(edit split: Split?) {
  <Choices label="Split" options={Split.all} chosen={@split} on.choose={@split = value}>
    view option(choice) { {split_text(choice)} }
  </Choices>
  <p class="muted">
    "Each pair gets that share of the board's maximum. North–South's comes first."
  </p>
}

pub view RulingList(sources: List<Source>) {
  if sources.all(source => source.rulings.is_empty()) { return }
  <section>
    <h2>"The director's changes"</h2>
    <ul class="list rulings">
      for source in sources key source.entry.table {
        for at, ruling in source.rulings key at {
          <li>
            <div>
              <p>
                "Table {source.entry.table}: "
                <Before result={ruling.before} board={source.entry.board}/>
                " → "
                <After result={ruling.after} board={source.entry.board}/>
                if not ruling.reason.is_blank() { ". {ruling.reason}" }
              </p>
              <small>
                {ruling.director}
                if ruling.director_then != ruling.director {
                  " (then called {ruling.director_then})"
                }
                ", {locale.date_time(ruling.at)}"
              </small>
            </div>
          </li>
        }
      }
    </ul>
  </section>
}

view Before(result: OldResult, board: BoardNumber) {
  match result {
    :score(replaced) => <RuledScore score={replaced} board={board}/>
    :not_played => "not played"
    :no_result => "no result"
    :hidden_entry => "an earlier entry"
  }
}

view After(result: NewResult, board: BoardNumber) {
  match result {
    :score(ruled) => <RuledScore score={ruled} board={board}/>
    :not_played => "not played"
    :cleared => "cleared"
  }
}

view RuledScore(score: Score, board: BoardNumber) {
  if score is :award(split) {
    {split_text(split)}
  } else {
    "N–S {figure_for(:north_south, score, board)}"
    if score is :contract(_) { " (" <ContractText score={score}/> ")" }
  }
}
