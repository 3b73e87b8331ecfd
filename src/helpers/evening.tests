// Sets up a game for a scene, and plays it through the server's own calls. Pairs go by their
// numbers: 1 is Ann & Al, 2 is Bo & Bea, 3 is Cy & Cas, and so on through `club_pairs`.
import calls { ExportCall, Seen }
import test_tabs { BrowserTab, css }
import time
import server/scenarios { TestClient }
import /share/board { BoardNumber }
import /share/entry { Entry }
import /share/movement { Plan }
import /share/score { Score }
import ../game { Details }
import ../games { Overview }
import ../pairs
import ../people
import ../results
import ../roles { Role }
import ../rulings
import ../scorecards { Line, Round }
import ../stages
import ../table_result { Reason, ShownRuling }
import ../travellers
import ./accounts { id_of, joined, signed_in }
import ./screens { table_rows }

// `players` has one member of each pair that isn't two guests, under the number that the pair had
// when they signed up. The director isn't playing.
pub data Evening { id: Text, director: TestClient, players: Map<Int, TestClient> = Map() }

pub fn Evening.pair(self, number: Int) -> TestClient {
  @players.get(number) else panic("pair {number} has no member")
}

// ## Setting up

const club_pairs: List<(Text, Text)> = [
  ("Ann", "Al"), ("Bo", "Bea"), ("Cy", "Cas"), ("Di", "Dot"), ("Ed", "Pat"),
  ("Flo", "Pat"), ("Gil", "Pat"), ("Hal", "Pat"), ("Ivy", "Pat"), ("Jo", "Pat"),
]

fn names_of(pair: Int) -> (Text, Text) { club_pairs.get(pair - 1) else ("Guest", "Pat") }

pub fn monday_pairs() -> Details {
  Details { title: "Monday Pairs", date: time.Date.parse("2027-03-01") else panic("it's a date") }
}

pub fn new_game(director: TestClient, details: Details? = none) -> Evening {
  Evening { id: director.send(Server.games.create(details else monday_pairs())), director }
}

// A game with this many pairs that have a member, and then this many that are two guests.
pub fn signed_up(members: Int = 4, guests: Int = 0) -> Evening {
  var club = new_game(signed_in("admin"))
  for pair in 1..=members {
    (name, partner) = names_of(pair)
    club.sign_up(pair, joined(name), partner)
  }

  if guests > 0 { club.add_guests(guests) }
  club
}

pub fn in_play(plan: Plan = small_howell, members: Int = 4, guests: Int = 0) -> Evening {
  club = signed_up(members, guests)
  club.start(plan)
  club
}

// Signs a member up with a guest as their partner. `pair` is the next number that's free.
pub fn Evening.sign_up(edit self, pair: Int, member: TestClient, partner: Str) {
  me = member.send(Server.pairs.members(@id)).first_where(it => it.is_me)
    else panic("they're a member")
  member.send(Server.pairs.add(@id, :member(me.id), :guest(partner)))
  @players[pair] = member
}

pub fn Evening.add_guests(self, count: Int = 1) {
  next = @overview().pairs.size + 1
  for pair in next..next + count {
    (name, partner) = names_of(pair)
    @director.send(Server.pairs.add(@id, :guest(name), :guest(partner)))
  }
}

pub fn Evening.withdraw_last(self) {
  last = @overview().pairs.last() else panic("no pairs")
  @director.send(Server.pairs.remove(@id, last.id))
}

pub fn Evening.set_role(self, pair: Int, role: Role) {
  @director.send(Server.people.set_role(id_of(@director, names_of(pair).0), role))
}

pub fn Evening.starting(self, plan: Plan) -> ExportCall<()> {
  Server.stages.start_play(@id, Seen.of(@overview().pairs.map(pair => pair.id)), plan)
}

pub fn Evening.start(self, plan: Plan) { @director.send(@starting(plan)) }

pub fn Evening.end_play(self) { @director.send(Server.stages.end_play(@id)) }

// Goes back to sign-up, moves the pair at `from` in front of the one at `to`, and starts again.
pub fn Evening.reseat(self, from: Int, to: Int?) {
  @director.send(Server.stages.return_to_sign_up(@id))
  listed = @overview().pairs
  @director.send(Server.pairs.move(@id, listed[from].id, to.map(at => copy listed[at].id)))
  @start(small_howell)
}

// ## Playing
// Each of these is about the result that's on a pair's scorecard. One whose name ends in "ing" only
// makes the call, so that a test can send it later, or as someone else.

pub fn Evening.entering(self, pair: Int, board: BoardNumber, score: Score) -> ExportCall<()> {
  Server.results.enter(@id, Seen.of(@entry(pair, board)), score)
}

pub fn Evening.enter(self, pair: Int, board: BoardNumber, score: Score) {
  @pair(pair).send(@entering(pair, board, score))
}

pub fn Evening.confirming(self, pair: Int, board: BoardNumber) -> ExportCall<()> {
  Server.results.confirm(@id, Seen.of(@entry(pair, board)))
}

pub fn Evening.confirm(self, pair: Int, board: BoardNumber) {
  @pair(pair).send(@confirming(pair, board))
}

pub fn Evening.dispute(self, pair: Int, board: BoardNumber) {
  @pair(pair).send(Server.results.dispute(@id, Seen.of(@entry(pair, board))))
}

// The pair enter a score, and their opponents confirm it.
pub fn Evening.agree(self, pair: Int, board: BoardNumber, score: Score) {
  round = @round_with(pair, board)
  @pair(pair).send(Server.results.enter(@id, Seen.of(line_in(round, board).entry), score))
  @confirm(round.opponents.number, board)
}

// With no score, the board is marked as not played.
pub fn Evening.ruling(
  self,
  pair: Int,
  board: BoardNumber,
  score: Score?,
  reason: Reason = "",
) -> ExportCall<()> {
  Server.rulings.set_result(@id, Seen.of(@entry(pair, board)), score, reason)
}

pub fn Evening.rule(self, pair: Int, board: BoardNumber, score: Score?) {
  @director.send(@ruling(pair, board, score))
}

pub fn Evening.clearing(self, pair: Int, board: BoardNumber) -> ExportCall<()> {
  Server.rulings.clear_result(@id, Seen.of(@entry(pair, board)), "")
}

pub fn Evening.clear(self, pair: Int, board: BoardNumber) { @director.send(@clearing(pair, board)) }

// ## Looking

pub fn Evening.overview(self) -> Overview { @director.send(Server.games.overview(@id)) }

pub fn Evening.round_with(self, pair: Int, board: BoardNumber) -> Round {
  rounds = @pair(pair).send(Server.scorecards.mine(@id)).rounds
  rounds.first_where(round => round.lines.any(line => line.entry.board == board))
    else panic("they don't play it")
}

fn line_in(round: Round, board: BoardNumber) -> Line {
  round.lines.first_where(line => line.entry.board == board) else panic("it's in another round")
}

pub fn Evening.line(self, pair: Int, board: BoardNumber) -> Line {
  line_in(@round_with(pair, board), board)
}

pub fn Evening.entry(self, pair: Int, board: BoardNumber) -> Entry { @line(pair, board).entry }

// The records of board 1 at this table, as the director is sent them.
pub fn Evening.records_at(self, table: Int) -> List<ShownRuling> {
  lines = @director.send(Server.travellers.of_board(@id, 1)).lines else []
  sources = lines.filter_map(line => line.source)
  sources.filter(source => source.entry.table == table).flat_map(source => source.rulings)
}

// Opens one of the game's screens, such as "boards/1", or else its list of pairs.
pub fn Evening.open(self, viewer: TestClient, screen: Str = "") -> BrowserTab {
  viewer.open_tab(if screen.is_empty() { "/games/{@id}" } else { "/games/{@id}/{screen}" })
}

// The records that someone reads below a board's traveller.
pub fn Evening.records(self, viewer: TestClient, board: BoardNumber) -> List<Text> {
  @open(viewer, "boards/{board}").texts(css(".rulings p"))
}

// Each line of a board's traveller, as the director sees it: the table and its pairs' matchpoints.
pub fn Evening.matchpoints(self, board: BoardNumber) -> List<Text> {
  table_rows(@open(@director, "boards/{board}")).map(row => {
    cells = row.split('|').list()
    "{cells[0]}: {cells[5]} v {cells[6]}"
  })
}

// ## The games that tests share

// With four pairs:
//
//   Boards   Table 1 (N–S v E–W)   Table 2
//   1, 2     4 v 1                 2 v 3
//   3, 4     4 v 2                 3 v 1
//   5, 6     4 v 3                 1 v 2
pub const small_howell = Plan { movement: :howell, rounds: 3, boards_per_round: 2 }

// The small Howell, with these matchpoints. Board 4 has one result that counts, and one that's
// unconfirmed.
//
//   Board   Pair 1   Pair 2   Pair 3   Pair 4
//   1       2        2        0        0
//   2       1        1        1        1
//   3       0        2        2        0
pub fn after_four_boards() -> Evening {
  club = in_play()
  club.agree(pair: 4, board: 1, :points(420))
  club.agree(pair: 2, board: 1, :points(450))
  club.agree(pair: 4, board: 2, :points(-100))
  club.agree(pair: 2, board: 2, :points(-100))
  club.agree(pair: 4, board: 3, :points(-620))
  club.agree(pair: 3, board: 3, :points(-170))
  club.agree(pair: 4, board: 4, :points(110))
  club.enter(pair: 3, board: 4, :points(50))
  club
}

// Six pairs, of which the last two are guests. Board 1 is played by 1 v 4 in round 1, 3 v 5 in
// round 2, and 2 v 6 in round 3.
pub fn three_tables() -> Evening {
  in_play(Plan { movement: :mitchell, rounds: 3, boards_per_round: 1 }, guests: 2)
}

// With ten pairs, pairs 1 to 5 sit North–South at the tables that have their numbers:
//
//   Boards   Table 1 (N–S v E–W)   Table 2   Table 3   Table 4   Table 5
//   1, 2     1 v 6                 2 v 8     3 v 10    4 v 7     5 v 9
pub const five_rounds = Plan { movement: :mitchell, rounds: 5, boards_per_round: 2 }

pub fn ten_in_play(plan: Plan = five_rounds) -> Evening { in_play(plan, members: 10) }

// In that Mitchell, tables 1 to 4 agree on scores for board 1, and table 5 is awarded 60%/40%.
pub fn Evening.play_first_board(self) {
  for at, points in [450, 420, 420, -50] { @agree(pair: at + 1, board: 1, :points(points)) }
  @rule(pair: 5, board: 1, :award(:sixty_forty))
}
