// What `State.rules` asks of each row that changes. A row is none before it's added, and after it's
// removed. The mutations make their own checks, so that they can explain a refusal.
import ../share/movement { is_playable }
import ./game { Game, Player, Stage }
import ./state { State }
import ./table_result { ResultKey, TableResult }

pub fn changes_only_own_pair(before: Game?, after: Game?, user_id: Str) -> Bool {
  (some(was), some(now)) = (before, after) else return false
  Game { ..was, pairs: [] } == Game { ..now, pairs: [] }
    and was.pairs.filter(pair => not pair.has(user_id))
      == now.pairs.filter(pair => not pair.has(user_id))
}

pub table is_next_stage(before: Stage?, after: Stage?) -> Bool {
  none              | some(:signing_up) => true
  some(:signing_up) | none or some(:signing_up) or some(:playing) => true
  some(:playing)    | some(_)           => true
  some(:ended)      | some(:ended)      => true
  _                 | _                 => false
}

pub fn keeps_seats(before: Game?, after: Game?) -> Bool {
  (some(was), some(now)) = (before, after) else return true
  was.stage is :signing_up
    or now.stage is :signing_up
    or (was.pairs == now.pairs and was.plan == now.plan and was.schedule == now.schedule)
}

// A game goes back to sign-up only if it has no results. One that was cleared has left a record.
pub fn goes_back_only_if_unplayed(db: State, id: Text, before: Game?, after: Game?) -> Bool {
  before?.stage != :playing
    or after?.stage != :signing_up
    or (db.results.count_under(id) == 0 and db.rulings.count_under(id) == 0)
}

// Nobody has a seat during sign-up. After that, no table or pair meets a board twice.
pub fn is_well_seated(game: Game) -> Bool {
  if game.stage is :signing_up {
    game.schedule.is_empty()
  } else {
    is_playable(game.schedule, game.pairs.size)
  }
}

// So a board and a table, by which a result is saved, never stand for two meetings.
pub proof fn a_table_meets_a_board_once(game: Game, board: Int, a: Size, b: Size) {
  require a < game.schedule.size and b < game.schedule.size and is_well_seated(game)
  require game.schedule[a].plays(board) and game.schedule[b].plays(board)
  claim a == b or game.schedule[a].table != game.schedule[b].table
}

pub fn gives_nobody_a_second_pair(before: Game?, after: Game?) -> Bool {
  now = after else return true
  now.pairs.all(pair => {
    pairs_with(pair.first, after) <= max(1, pairs_with(pair.first, before))
      and pairs_with(pair.second, after) <= max(1, pairs_with(pair.second, before))
  })
}

// A guest isn't counted, since two can have the same name.
fn pairs_with(player: Player, saved: Game?) -> Int {
  (some(id), some(found)) = (player.member_id, saved) else return 0
  found.pairs.count(pair => pair.has(id))
}

// During play, a pair at the table may enter a result that isn't settled, or answer the one that
// their opponents entered, leaving its score as it was.
pub fn is_a_pairs_step(
  game: Game,
  key: ResultKey,
  before: TableResult?,
  after: TableResult?,
  user_id: Str,
) -> Bool {
  (_, board, table) = key
  side = game.side_of(user_id, board, table) else return false
  now = after else return false
  is_an_answer = before is some(was)
    and (was.status == :entered(side.opposite()) or was.status == :disputed(side.opposite()))
    and was.score == now.score

  game.stage is :playing and match now.status {
    :entered(by) => by == side and before?.status is none | some(:entered(_)) | some(:disputed(_))
    :disputed(by) => by != side and is_an_answer
    :confirmed => is_an_answer
    :ruled | :not_played => false
  }
}

// A director may settle any result, and during play they may clear one that's settled. Until play
// ends, they can change their own only while it counts, so that's no way to confirm it.
pub fn is_a_ruling(
  game: Game,
  key: ResultKey,
  before: TableResult?,
  after: TableResult?,
  user_id: Str,
) -> Bool {
  (_, board, table) = key
  is_playing_it = game.stage is :playing and game.side_of(user_id, board, table) is not none
  is_a_clearing = after is none and game.stage is :playing and before?.status.is_settled() == true
  game.meeting_at(board, table) is not none
    and (after?.status is some(:ruled | :not_played) or is_a_clearing)
    and (not is_playing_it or before?.status is some(:confirmed | :ruled))
}

// A change adds a record if the result was already settled, or if it's set or cleared by a
// director.
pub fn is_recorded_if_ruled(
  old_db: State,
  new_db: State,
  key: ResultKey,
  before: TableResult?,
  after: TableResult?,
) -> Bool {
  needs_record = before?.status is some(:confirmed | :ruled | :not_played)
    or after?.status is none | some(:ruled | :not_played)
  not needs_record or new_db.rulings.count_under(key) > old_db.rulings.count_under(key)
}
