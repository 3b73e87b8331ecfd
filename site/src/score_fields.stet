// The fields in which a pair or a director enters a score.
import icons { Icon }
import widgets/tabs
import ../../share/board { BoardNumber, Seat, Side }
import ../../share/score { Doubling, Level, Strain }
import ./parts { StrainSymbol }
import ./score_draft { Mode, ScoreDraft }

const levels: List<Level> = [1, 2, 3, 4, 5, 6, 7]

// `side` is where the person sits, and is none for a director.
pub view ScoreFields(edit draft: ScoreDraft, board: BoardNumber, side: Side?) {
  <tabs.Tabs
    id="modes"
    aria-label="How to enter it"
    items={Mode.all}
    selected={@draft.mode}
    on.select={@draft.mode = value}
  >
    view label(mode) { {mode.label} }
  </tabs.Tabs>
  <tabs.Panel id="modes" class="score-fields">
    match @draft.mode {
      :contract => <ContractFields draft={edit @draft}/>
      :points => <PointsFields draft={edit @draft} side={side}/>
      :passed_out => <p class="muted">
        "All four players passed. That's compared like any other result."
      </p>
    }
  </tabs.Panel>
  <output class="preview">{preview(@draft, board, side)}</output>
}

fn preview(draft: ScoreDraft, board: BoardNumber, side: Side?) -> Text {
  finished = draft.finish() catch _ { return "" }
  points = finished.points_for(side else :north_south, board) else return ""
  who = if side is none { Side.north_south.label } else { "You" }
  if points == 0 {
    "Nobody scores"
  } else if points > 0 {
    "{who} win {points}"
  } else {
    "{who} lose {-points}"
  }
}

view ContractFields(edit draft: ScoreDraft) {
  <Choices label="Level" options={levels} chosen={@draft.level} on.choose={@draft.level = value}>
    view option(level) { {level} }
  </Choices>
  <Choices
    label="Suit"
    options={Strain.all}
    chosen={@draft.strain}
    on.choose={@draft.strain = value}
  >
    view option(strain) { <StrainSymbol strain={strain}/> }
  </Choices>
  <Choices
    label="Doubling"
    options={Doubling.all}
    chosen={@draft.doubling}
    on.choose={@draft.doubling = value}
  >
    view option(doubling) { {doubling.label} }
  </Choices>
  <small class="muted" aria-hidden="true">"Played by"</small>
  <Choices
    label="Declarer"
    options={Seat.all}
    chosen={@draft.declarer}
    on.choose={@draft.declarer = value}
  >
    view option(seat) { {seat.label} }
  </Choices>
  <TrickStepper draft={edit @draft}/>
}

view TrickStepper(edit draft: ScoreDraft) {
  live tricks = @draft.tricks()
  live overtricks = if @tricks is some(taken) and @draft.level is some(level) {
    taken - level - 6
  } else {
    0
  }

  <div class="stepper">
    <button
      type="button"
      aria-label="One trick fewer"
      disabled={@tricks is none | some(0)}
      on.click={@draft.overtricks = @overtricks - 1}
    >
      <Icon name={icons.minus}/>
    </button>
    <output>
      <strong>
        if @overtricks < 0 {
          "Down {-@overtricks}"
        } else if @overtricks > 0 {
          "Made +{@overtricks}"
        } else {
          "Made exactly"
        }
      </strong>
      if @tricks is some(taken) {
        <small class="muted">{taken.with_noun("trick", "tricks")}</small>
      }
    </output>
    <button
      type="button"
      aria-label="One trick more"
      disabled={@tricks is none | some(13)}
      on.click={@draft.overtricks = @overtricks + 1}
    >
      <Icon name={icons.plus}/>
    </button>
  </div>
}

view PointsFields(edit draft: ScoreDraft, side: Side?) {
  live first = side else Side.north_south

  <Choices
    label="Who scored"
    options={[@first, @first.opposite()]}
    chosen={@draft.winner}
    on.choose={@draft.winner = value}
  >
    view option(winner) {
      if side is none {
        "{winner.label} won"
      } else if winner == side {
        "We won"
      } else {
        "We lost"
      }
    }
  </Choices>
  <label>
    "How many points" <input inputmode="numeric" autocomplete="off" value={edit @draft.points}/>
  </label>
}

pub view Choices<T: Equal + Owned + Copy>(
  label: Str,
  options: [T],
  chosen: T?,
  on.choose: T,
  option: view(T),
) {
  <div class="choices" role="group" aria-label={label}>
    for at, choice in options key at {
      <button type="button" aria-pressed={chosen == some(choice)} on.click={on.choose(choice)}>
        option(choice)
      </button>
    }
  </div>
}
