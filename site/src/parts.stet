// Small things that several of a game's screens show.
import ../../share/board { BoardNumber }
import ../../src/game { NamedPair }

pub view PairName(pair: NamedPair, is_mine: Bool = false) {
  <span class="pair" class.mine={is_mine}>
    <span class="pair-number">{pair.number}</span>
    " {pair.names}"
  </span>
}

pub fn board_range(boards: [BoardNumber]) -> Text {
  match boards {
    [first, .., last] => "{first}–{last}"
    else => boards.map(number => "{number}").join("")
  }
}
