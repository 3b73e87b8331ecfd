// Who may see and do what. Queries and mutations get their rows from these functions, and don't
// test the user themselves.
import calls
import server/backend { User }
import server/private_rows
import ../share/board { BoardNumber, Side }
import ../share/entry { Entry, Status }
import ../share/score { Score }
import ./game { Game, Pair }
import ./roles { Role }
import ./state { State }
import ./table_result { ResultKey, Ruling, ShownRuling }

pub fn is_director(user: User) -> Bool { user.role >= Role.director.rank() }

// Every member may see a game's pairs and seats.
pub fn game(db: State, id: Str) -> Game {
  db.games.get(id) else fail calls.not_found("There's no such game. It may have been deleted.")
}

pub fn may_change_pair(user: User, pair: Pair) -> Bool { is_director(user) or pair.has(user.id) }

pub fn check_may_change_pair(user: User, pair: Pair) {
  if not may_change_pair(user, pair) {
    fail calls.forbidden("Only a director can add or remove someone else's pair.")
  }
}

// ## Results

// Someone who is looking at a game. Only this module can make one.
pub check Viewer {
  pub readonly game_id: Text,
  pub readonly game: Game,
  member_id: Text,
  is_director: Bool,
}

pub fn viewer(db: State, user: User, game_id: Str) -> Viewer {
  claim if succeeds {
    result.game_id == game_id
      and db.games.row(game_id) == result.game
      and result.member_id == user.id
      and result.is_director == (user.role >= Role.director.rank())
  }

  Viewer { game_id, game: game(db, game_id), member_id: user.id, is_director: is_director(user) }
}

pub fn Viewer.pair(self) -> Int? { @game.pair_of(@member_id) }

pub fn Viewer.side_at(self, board: Int, table: Int) -> Side? {
  @game.side_of(@member_id, board, table)
}

pub fn Viewer.key(self, board: Int, table: Int) -> ResultKey { (@game_id, board, table) }

// Returns the side for which they may enter, confirm or dispute this result.
pub fn side_to_play(who: Viewer, board: Int, table: Int) -> Side {
  side = who.side_at(board, table)
    else fail calls.forbidden("Only the pairs at that table can enter or confirm its result.")
  if who.game.stage is not :playing {
    fail calls.forbidden("Play has ended, so only the director can change a result.")
  }

  side
}

// Whether they may see what other tables did on a board. A director who is playing waits as any
// pair does.
pub fn may_see_board(db: State, who: Viewer, board: Int) -> Bool {
  claim result != is_hidden(db, who, board)

  if who.game.stage is :ended { return true }
  if who.pair() is none { return who.is_director }
  who.game.schedule.any(meeting => {
    meeting.plays(board)
      and who.side_at(board, meeting.table) is not none
      and db.results.get(who.key(board, meeting.table)) is some(own)
      and own.status.counts()
  })
}

pub fn may_see_standings(who: Viewer) -> Bool { who.game.stage is :ended }

pub fn check_may_see_scorecard(who: Viewer, pair: Int) {
  // During play it's only for the pair themselves, and not even for a director.
  claim if succeeds {
    1 <= pair <= who.game.pairs.size
      and (who.game.stage is :ended or who.game.pairs[pair - 1].has(who.member_id))
  }

  claim if who.game.pair_of(who.member_id) == pair { succeeds }
  claim if who.game.stage is :ended and 1 <= pair <= who.game.pairs.size { succeeds }

  if not (1 <= pair <= who.game.pairs.size) { fail calls.not_found("This game has no such pair.") }
  if who.pair() != pair and not may_see_standings(who) {
    fail calls.forbidden("Other pairs' scorecards stay hidden until play ends.")
  }
}

// Whether they may be told who made a result that they can see. If pairs were told during play,
// they could add up the standings.
pub fn may_see_source(who: Viewer, board: Int, table: Int) -> Bool {
  claim result != is_source_hidden(who, board, table)

  who.game.stage is :ended or who.is_director or who.side_at(board, table) is not none
}

pub spec fn sits_at(who: Viewer, board: Int, table: Int) -> Bool {
  who.game.meeting_at(board, table) is some(meeting)
    and who.game.pair_of(who.member_id) is some(pair)
    and (pair == meeting.north_south or pair == meeting.east_west)
}

// During play, only a director is told who made a result at another table.
pub spec fn is_source_hidden(who: Viewer, board: Int, table: Int) -> Bool {
  who.game.stage is :signing_up | :playing
    and not who.is_director
    and not sits_at(who, board, table)
}

// SPEC.md's rule, with what we add for directors and onlookers.
pub spec fn is_hidden(db: State, who: Viewer, board: Int) -> Bool {
  has_own_result = any table: Int {
    who.game.side_of(who.member_id, board, table) is not none
      and db.results.row((who.game_id, board, table))?.status is some(:confirmed | :ruled)
  }

  is_playing = any pair in who.game.pairs { pair.has(who.member_id) }
  who.game.stage is not :ended and not has_own_result and (is_playing or not who.is_director)
}

// A table sees its own score. Others wait for the board to open, and then only a director sees one
// that doesn't count yet.
pub spec fn is_score_hidden(db: State, who: Viewer, board: Int, table: Int) -> Bool {
  counts = db.counts((who.game_id, board, table))
  not sits_at(who, board, table) and (is_hidden(db, who, board) or not (counts or who.is_director))
}

// This is the only way to read a saved score.
pub fn score(db: State, who: Viewer, board: Int, table: Int) -> Score? {
  claim if is_hidden(db, who, board) and not sits_at(who, board, table) { result is none }
  claim result
    == if is_score_hidden(db, who, board, table) {
      none
    } else {
      db.saved_score((who.game_id, board, table))
    }

  saved = try db.results.get(who.key(board, table))
  is_shown = who.side_at(board, table) is not none
    or (may_see_board(db, who, board) and (saved.status.counts() or who.is_director))
  if is_shown { (try saved.score).read(private_rows.read_as(who.game_id)) } else { none }
}

// Anyone in the room can see how far a table has got, so this is no secret.
pub fn status(db: State, who: Viewer, board: Int, table: Int) -> Status? {
  db.results.get(who.key(board, table))?.status
}

pub fn entry(db: State, who: Viewer, board: BoardNumber, table: Int) -> Entry {
  Entry {
    board,
    table,
    seats: who.game.seats_at(board, table),
    status: status(db, who, board, table),
    score: score(db, who, board, table),
  }
}

// ## Corrections

pub fn may_correct(db: State, who: Viewer, board: Int) -> Bool {
  who.is_director and may_see_board(db, who, board)
}

pub fn entry_to_correct(db: State, who: Viewer, board: BoardNumber, table: Int) -> Entry {
  // A director who is playing can't correct a board that's still hidden from them, at any table.
  claim if succeeds { who.is_director and not is_hidden(db, who, board) }

  // Nothing else stops a director, unless it's their own table during play.
  claim if who.is_director
      and who.game.stage is not :signing_up
      and who.game.meeting_at(board, table) is not none
      and not is_hidden(db, who, board) {
    succeeds or (who.game.stage is :playing and sits_at(who, board, table))
  }

  if not who.is_director {
    fail calls.forbidden("Only a director can correct a result.")
  }

  if who.game.stage is :signing_up or who.game.meeting_at(board, table) is none {
    fail calls.invalid("Table {table} doesn't play board {board} in this game.")
  }

  awaits_opponents = who.game.stage is :playing
    and who.side_at(board, table) is not none
    and status(db, who, board, table)?.counts() != true
  if awaits_opponents or not may_correct(db, who, board) {
    fail calls.forbidden(
      "You're playing, so you can correct this board once your own result is confirmed, or when play ends."
    )
  }

  entry(db, who, board, table)
}

pub fn may_clear(db: State, who: Viewer, board: Int, table: Int) -> Bool {
  claim result
    == (who.is_director
      and who.game.stage is :playing
      and not is_hidden(db, who, board)
      and db.results.row((who.game_id, board, table))?.status
        is some(:confirmed | :ruled | :not_played))

  who.game.stage is :playing
    and may_correct(db, who, board)
    and status(db, who, board, table)?.is_settled() == true
}

// This is the only way to read a saved ruling, which tells a result and who made it.
pub fn rulings(db: State, who: Viewer, board: Int, table: Int) -> List<ShownRuling> {
  claim if is_hidden(db, who, board) or is_source_hidden(who, board, table) { result.is_empty() }

  if not (may_see_board(db, who, board) and may_see_source(who, board, table)) { return [] }
  saved = db.rulings.all().under(who.key(board, table)).values()
  saved
    .filter_map(ruling => copy ruling.read(private_rows.read_as(who.game_id)))
    .map(ruling => shown_ruling(db, who, board, table, ruling))
}

fn shown_ruling(db: State, who: Viewer, board: Int, table: Int, ruling: Ruling) -> ShownRuling {
  claim if ruling.director_id is some(id) and db.names.row(id) is some(name) {
    result.director == name
  }

  // Replacing an entry that never counted doesn't show it to anyone new.
  spec may_see_old_score = ruling.old_score_counted or who.is_director or sits_at(who, board, table)
  claim match ruling.old_score {
    some(replaced) if may_see_old_score => result.before == :score(replaced)
    some(_) => result.before is :hidden_entry
    none => result.before is :not_played | :no_result and result.before == ruling.before()
  }

  is_shown = ruling.old_score_counted or who.is_director or who.side_at(board, table) is not none
  before = ruling.before()
  ShownRuling {
    director: if ruling.director_id is some(id) and db.names.get(id) is some(name) {
      name
    } else {
      ruling.director
    },
    director_then: ruling.director,
    at: ruling.at,
    before: if before is :score(_) and not is_shown { :hidden_entry } else { before },
    after: ruling.after(),
    reason: ruling.reason,
  }
}
