// What happened on a deal, and the points that it's worth by Law 77 of duplicate bridge.
import ./board { BoardNumber, Seat, Side, is_vulnerable }

// The most that a deal can cost is thirteen down, redoubled and vulnerable.
pub type Points = Int
  where -7600 <= it <= 7600 and it % 10 == 0, "A bridge score is a multiple of 10, up to 7,600."

pub table Strain | label: Str | symbol: Str | trick_value: Int {
  clubs          | "Clubs"    | "♣"         | 20
  diamonds       | "Diamonds" | "♦"         | 20
  hearts         | "Hearts"   | "♥"         | 30
  spades         | "Spades"   | "♠"         | 30
  no_trump       | "No trump" | "NT"        | 30
}

pub table Doubling | label: Str  | mark: Str | factor: Int {
  undoubled        | "Undoubled" | ""        | 1
  doubled          | "Doubled"   | "X"       | 2
  redoubled        | "Redoubled" | "XX"      | 4
}

pub type Level = Int where 1 <= it <= 7
pub type Tricks = Int where 0 <= it <= 13

// `tricks` is how many the declarer took.
pub data Contract {
  level: Level,
  strain: Strain,
  doubling: Doubling,
  declarer: Seat,
  tricks: Tricks,
}

// The percentages of a deal's maximum that a director may award on a spoiled board.
pub table Split | north_south: Size | east_west: Size {
  sixty_forty   | 60                | 40
  fifty_fifty   | 50                | 50
  forty_sixty   | 40                | 60
}

pub fn Split.percent_for(self, side: Side) -> Size {
  if side is :north_south { @north_south } else { @east_west }
}

// Points are North–South's, so they're negative if East–West won them. A director's award stands in
// for a score, so it's saved, hidden and corrected as one.
pub type Score = points(Points) | contract(Contract) | award(Split)

// What `side` won on the deal, which is negative if they lost. An award has no such points.
pub fn Score.points_for(self, side: Side, board: BoardNumber) -> Points? {
  claim match self {
    :points(entered) => result == if side is :north_south { entered } else { -entered }
    :contract(bid) => result is some(won)
      and won != 0
      and (won > 0) == ((bid.tricks >= bid.level + 6) == (bid.declarer.side == side))
    :award(_) => result is none
  }

  claim if self is :contract(bid) and bid.declarer.side == side {
    result == by_law_77(bid, is_vulnerable(board, side))
  }

  (points, scorer) = match self {
    :points(entered) => (entered, Side.north_south)
    :contract(contract) => (
      contract.declarers_points(is_vulnerable(board, contract.declarer.side)),
      contract.declarer.side,
    )
    :award(_) => return none
  }

  if side == scorer { points } else { -points }
}

pub proof fn one_side_wins_what_the_other_loses(score: Score, board: BoardNumber) {
  claim (score.points_for(:north_south, board) else 0)
      + (score.points_for(:east_west, board) else 0)
    == 0
}

// What a table's result is compared by: the points that North–South won, or an award's split.
pub type Outcome = points(Points) | award(Split)

pub fn Score.outcome(self, board: BoardNumber) -> Outcome {
  claim match result {
    :points(won) => @points_for(:north_south, board) == won
    :award(split) => self == :award(split)
  }

  if self is :award(split) { return :award(split) }
  :points(@points_for(:north_south, board) else never)
}

// This is negative if the contract went down.
pub fn Contract.overtricks(self) -> Int { @tricks - (@level + 6) }

fn Contract.declarers_points(self, vulnerable: Bool) -> Points {
  claim if @tricks >= @level + 6 { result > 0 } else { result < 0 }
  claim result == by_law_77(self, vulnerable)

  if @overtricks() < 0 { return -penalty(-@overtricks(), @doubling, vulnerable) }

  no_trump_extra = if @strain is :no_trump { 10 } else { 0 }
  trick_points = (@level * @strain.trick_value + no_trump_extra) * @doubling.factor
  trick_points
    + game_bonus(trick_points >= 100, vulnerable)
    + slam_bonus(@level, vulnerable)
    + doubling_bonus(@doubling)
    + @overtricks() * @overtrick_value(vulnerable)
}

table game_bonus(is_game: Bool, vulnerable: Bool) -> Int {
  false | _     => 50
  true  | false => 300
  true  | true  => 500
}

table slam_bonus(level: Level, vulnerable: Bool) -> Int {
  6 | false => 500
  6 | true  => 750
  7 | false => 1000
  7 | true  => 1500
  _ | _     => 0
}

table doubling_bonus(doubling: Doubling) -> Int {
  :undoubled => 0
  :doubled   => 50
  :redoubled => 100
}

fn Contract.overtrick_value(self, vulnerable: Bool) -> Int {
  doubled = if vulnerable { 200 } else { 100 }
  match @doubling {
    :undoubled => @strain.trick_value
    :doubled => doubled
    :redoubled => 2 * doubled
  }
}

fn penalty(down: Tricks, doubling: Doubling, vulnerable: Bool) -> Int {
  match doubling {
    :undoubled => if vulnerable { 100 * down } else { 50 * down }
    :doubled => doubled_penalty(down, vulnerable)
    :redoubled => 2 * doubled_penalty(down, vulnerable)
  }
}

// This goes 200, 500, 800 and so on if they're vulnerable, and otherwise 100, 300, 500, 800.
fn doubled_penalty(down: Tricks, vulnerable: Bool) -> Int {
  if vulnerable {
    300 * down - 100
  } else if down <= 3 {
    200 * down - 100
  } else {
    300 * down - 400
  }
}

// The Law's scoring table, trick by trick. It shares no figure with the code above.
spec fn by_law_77(bid: Contract, vulnerable: Bool) -> Int {
  (times, insult) = match bid.doubling {
    :undoubled => (1, 0)
    :doubled => (2, 50)
    :redoubled => (4, 100)
  }

  over = bid.tricks - 6 - bid.level
  if over < 0 {
    (first, second_and_third, later) = match (bid.doubling, vulnerable) {
      (:undoubled, false) => (50, 50, 50)
      (:undoubled, true) => (100, 100, 100)
      (:doubled, false) => (100, 200, 300)
      (:doubled, true) => (200, 300, 300)
      (:redoubled, false) => (200, 400, 600)
      (:redoubled, true) => (400, 600, 600)
    }

    return -(first + min(-over - 1, 2) * second_and_third + max(-over - 3, 0) * later)
  }

  each_trick = if bid.strain is :clubs | :diamonds { 20 } else { 30 }
  first_trick = if bid.strain is :no_trump { 40 } else { each_trick }
  bid_and_made = (first_trick + (bid.level - 1) * each_trick) * times
  (game, small_slam, grand_slam) = if vulnerable { (500, 750, 1500) } else { (300, 500, 1000) }
  each_overtrick = if times == 1 {
    each_trick
  } else if vulnerable {
    100 * times
  } else {
    50 * times
  }

  bid_and_made
    + (if bid_and_made >= 100 { game } else { 50 })
    + (if bid.level == 6 { small_slam } else if bid.level == 7 { grand_slam } else { 0 })
    + insult
    + over * each_overtrick
}
