// Small things that several of a game's screens show.
import widgets/tabs
import ../../share/board { BoardNumber, Seat, dealer, is_vulnerable }
import ../../share/entry { Entry, Status }
import ../../share/score { Score, Strain }
import ../../share/tally { Tally }
import ../../src/game { NamedPair }
import ./wording { signed, split_text }

// What a phone shows of a pair, in a table that's short of room.
pub type OnPhone = both | names | number

// The styles for long names, at the end of style.css, need both `data-names` and the inner span.
pub view PairName(pair: NamedPair, is_mine: Bool = false, on_phone: OnPhone = :both) {
  <span
    class="pair"
    class.mine={is_mine}
    class.names-on-phone={on_phone is :names}
    class.number-on-phone={on_phone is :number}
  >
    <span class="pair-number">{pair.number}</span>
    <span class="pair-names" data-names={pair.names}><span>" {pair.names}"</span></span>
  </span>
}

pub view StrainSymbol(strain: Strain) {
  <span class="suit" class.red={strain is :diamonds | :hearts} role="img" aria-label={strain.label}>
    {strain.symbol}
  </span>
}

// As in "4♠X +1 by N". A score that was entered as points has no contract.
pub view ContractText(score: Score) {
  match score {
    :points(0) => "Passed out"
    :points(_) => "–"
    :award(split) => "Award {split_text(split)}"
    :contract(contract) => {
      outcome = if contract.overtricks() == 0 { "=" } else { signed(contract.overtricks()) }
      <span>
        "{contract.level}"
        <StrainSymbol strain={contract.strain}/>
        "{contract.doubling.mark} {outcome} by {contract.declarer.letter}"
      </span>
    }
  }
}

pub fn board_facts(board: BoardNumber) -> Text {
  who = match (is_vulnerable(board, :north_south), is_vulnerable(board, :east_west)) {
    (false, false) => "Nobody"
    (true, false) => "N–S"
    (false, true) => "E–W"
    (true, true) => "Both"
  }

  "{dealer(board).label} deals · {who} vulnerable"
}

// A board from above, with its vulnerable seats in red.
pub view BoardFace(board: BoardNumber) {
  <svg class="board-face" viewBox="0 0 64 64" role="img" aria-label={board_facts(board)}>
    for turns, seat in Seat.all key seat {
      <g class.vulnerable={is_vulnerable(board, seat.side)} transform="rotate({90 * turns} 32 32)">
        <path d="M0 0H64L48 16H16Z"/>
        <text x="32" y="8" transform="rotate({-90 * turns} 32 8)">{seat.letter}</text>
      </g>
    }
    <rect x="16" y="16" width="32" height="32"/>
    <text x="32" y="32">{board}</text>
  </svg>
}

// A result's contract, and the badges that say how it stands.
pub view EntryText(entry: Entry, is_doubtful: Bool) {
  <span class="outcome">
    if entry.score is some(shown) { <ContractText score={shown}/> " " }
    <StatusBadge status={entry.status}/>
    if is_doubtful { " " <DoubtBadge/> }
  </span>
}

pub view DoubtBadge() { <span class="badge warning doubt">"Check declarer"</span> }

// A confirmed result is the usual case, so it needs no badge.
view StatusBadge(status: Status?) {
  match status {
    none => <span class="badge">"No result"</span>
    some(:entered(_)) => <span class="badge warning">"Unconfirmed"</span>
    some(:disputed(_)) => <span class="badge danger">"Disputed"</span>
    some(:confirmed) => {}
    some(:ruled) => <span class="badge">"By director"</span>
    some(:not_played) => <span class="badge">"Not played"</span>
  }
}

// The figure that it stands for is always beside it.
pub view TallyBar(tally: Tally) {
  if tally.percentage() is some(hundredths) {
    <span class="tally-bar" aria-hidden="true">
      <span style.width="{hundredths / 100}%"></span>
    </span>
  }
}

// Only the chosen tab shows the word "Round", so that they all fit on a phone.
pub view RoundTabs(count: Int, edit round: Int, opens_at: Int, children: view()) {
  // The round may be from an old link, or from before the game was started again.
  task leave_missing_round {
    run while not (1 <= @round <= count)

    @round = opens_at
  }

  <tabs.Tabs
    id="rounds"
    class="round-tabs"
    aria-label="Rounds"
    items={List.filled_by(count, at => Int(at + 1))}
    selected={@round}
    on.select={@round = value}
  >
    view label(number) {
      <span><span class.sr-only={number != @round}>"Round "</span>{number}</span>
    }
  </tabs.Tabs>
  <tabs.Panel id="rounds" class="stack">children()</tabs.Panel>
}
