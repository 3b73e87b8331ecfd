import calls { Seen }
import server/access_test { Customer }
import server/request_search
import server/scenarios { Reply, TestClient, anonymous, checkpoint }
import server/two_worlds
import ../share/score { Points }
import ./account
import ./games
import ./helpers/accounts { id_of, invited, joined, mailed_code, signed_in }
import ./helpers/evening { Evening, in_play, new_game, signed_up, small_howell, three_tables }
import ./helpers/scores { contract, four_spades }
import ./main { play }
import ./pairs
import ./people
import ./reset
import ./results
import ./roles { Role }
import ./rulings
import ./travellers

// This fails if a user can see or change what's another's, or use what's only for directors. It
// finds each export by itself. The list has what the whole club is meant to share.
test "each route keeps users apart" with scenarios {
  set_time_limit(5m)
  access_test.run(play, set_up_users, [
    :shared("/_calls/account/join"),
    :shared("/_calls/reset/*"),
    :shared("/_calls/games/list /_calls/games/overview /_calls/standings/of_game"),
    :shared("/_calls/pairs/members /_calls/pairs/add"),
    :shared_input("/_calls/pairs/remove", "game_id"),
    :shared_input("/_calls/travellers/* /_calls/scorecards/*", "game_id"),
  ])
}

// The test above lets a `:shared` route send anything. Each of the next few plays a scene twice,
// changing only a secret, and fails if any route then sends an outsider something different.
test "only directors can tell what a member's email address is" with scenarios {
  set_time_limit(5m)
  two_worlds.run(play, worlds => {
    club = signed_up()
    (admin, bo) = (club.director, club.pair(2))
    _ = worlds.secretly_either(
      owner: admin,
      outsiders: [copy bo, anonymous()],
      () => admin.post_call(Server.people.invite("Eve", "eve@example.com", :member)),
      () => admin.post_call(Server.people.invite("Eve", "eva@example.com", :member)),
    )

    last_pair = club.overview().pairs[3]
    admin.send(Server.pairs.move(club.id, last_pair.id, none))
    club.start(small_howell)
    club.enter(pair: 3, board: 1, :points(420))
    club.dispute(pair: 2, board: 1)
    club.confirm(pair: 2, board: 1)
    ruling = club.ruling(pair: 2, board: 1, :points(50))
    expect bo.send(ruling) fails e and e.kind is :forbidden
    expect anonymous().send(ruling) fails e and e.kind is :signed_out
    admin.send(ruling)
    expect bo.send(club.clearing(pair: 2, board: 1)) fails e and e.kind is :forbidden
    use_and_withdraw_invitations(club, [copy bo, anonymous()])
  })
}

test "nothing tells a result to a pair whose own isn't confirmed, a playing director or an onlooker"
    with scenarios {
  set_time_limit(5m)
  role = each(Role.member, Role.director)
  (one, other) = each(
    (Score.points(450), Score.points(-50)),
    (Score.award(:sixty_forty), Score.award(:forty_sixty)),
  )

  // Ending play is meant to show every result.
  two_worlds.run(
    play,
    worlds => {
      (club, onlooker) = (in_play(), joined("Kim"))
      club.set_role(pair: 1, role)
      club.enter(pair: 1, board: 1, :points(420))
      club.agree(pair: 1, board: 2, :points(90))
      _ = worlds.secretly_either(
        owner: club.director,
        outsiders: [club.pair(1), copy onlooker],
        () => set_first_board(club, pair: 2, one),
        () => set_first_board(club, pair: 2, other),
      )

      // A right guess mustn't get a different refusal from a wrong one.
      guess = Seen.of(Entry { ..club.entry(pair: 2, board: 1), score: one })
      for outsider in [club.pair(1), copy onlooker] {
        _ = outsider.post_call(Server.results.enter(club.id, guess, :points(0)))
        _ = outsider.post_call(Server.results.confirm(club.id, guess))
        _ = outsider.post_call(Server.results.dispute(club.id, guess))
        _ = outsider.post_call(Server.rulings.set_result(club.id, guess, none, ""))
        _ = outsider.post_call(Server.rulings.clear_result(club.id, guess, ""))
      }

      // Nor may a call that works, such as correcting a board that she can see.
      ruling = club.ruling(pair: 1, board: 2, :points(120))
      expect club.pair(1).post_call(ruling).status() == if role is :director { 200 } else { 403 }
      expect club.pair(1).post_call(club.clearing(pair: 1, board: 2)).status()
        == if role is :director { 200 } else { 403 }
      club.enter(pair: 2, board: 5, :points(100))
      club.dispute(pair: 1, board: 5)
      use_and_withdraw_invitations(club, [club.pair(1), onlooker])
    },
    except: ["POST /_calls/stages/end_play"],
  )
}

test "once a pair's result is cleared, nothing tells them another table's, even if they direct"
    with scenarios {
  set_time_limit(5m)
  role = each(Role.member, Role.director)
  two_worlds.run(
    play,
    worlds => {
      club = in_play()
      club.set_role(pair: 1, role)
      for board in [1, 2] { club.agree(pair: 1, board, :points(420)) }
      club.clear(pair: 1, board: 1)
      _ = worlds.secretly_either(
        owner: club.director,
        outsiders: [club.pair(1)],
        () => set_first_board(club, pair: 2, :points(450)),
        () => set_first_board(club, pair: 2, :points(-50)),
      )

      // Her own writes have to work too.
      club.enter(pair: 1, board: 1, :points(420))
      club.enter(pair: 2, board: 5, :points(100))
      club.dispute(pair: 1, board: 5)
      club.confirm(pair: 1, board: 5)
      setting = club.ruling(pair: 1, board: 2, :points(0))
      _ = club.pair(1).post_call(setting)
      _ = club.pair(1).post_call(club.clearing(pair: 1, board: 2))
      use_and_withdraw_invitations(club, [club.pair(1)])
    },
    except: ["POST /_calls/stages/end_play"],
  )
}

test "nothing tells other tables an entry that never counted, even after play" with scenarios {
  set_time_limit(5m)
  two_worlds.run(play, worlds => {
    (club, onlooker) = (in_play(), joined("Kim"))

    _ = worlds.secretly_either(
      owner: club.pair(1),
      outsiders: [club.pair(2), copy onlooker],
      () => enter_four_boards(club, 420),
      () => enter_four_boards(club, -50),
    )

    // The entry on board 1 is left unconfirmed, and the others meet each way of being settled.
    club.rule(pair: 1, board: 2, :points(90))
    club.dispute(pair: 3, board: 3)
    club.rule(pair: 1, board: 3, :points(90))
    club.rule(pair: 1, board: 4, none)

    // Bo's own writes have to work too.
    club.enter(pair: 3, board: 1, :points(110))
    club.dispute(pair: 2, board: 1)
    club.confirm(pair: 2, board: 1)
    club.enter(pair: 2, board: 2, :points(110))
    club.end_play()
    use_and_withdraw_invitations(club, [club.pair(2), onlooker])
  })
}

// Bo is at the other table for each of these.
fn enter_four_boards(club: Evening, points: Points) -> Reply {
  for board in 1..=3 { club.enter(pair: 1, board, :points(points)) }
  club.pair(1).post_call(club.entering(pair: 1, board: 4, :points(points)))
}

test "nothing tells a pair which of the others did better on a board" with scenarios {
  set_time_limit(5m)

  // The second ties with four spades.
  other = each(Score.points(-50), Score.points(420), Score.award(:sixty_forty))
  two_worlds.run(play, worlds => {
    club = three_tables()
    club.enter(pair: 4, board: 1, :points(170))
    _ = worlds.secretly_either(
      owner: club.director,
      outsiders: [club.pair(1)],
      () => {
        _ = set_first_board(club, pair: 2, four_spades)
        set_first_board(club, pair: 3, other)
      },
      () => {
        _ = set_first_board(club, pair: 2, other)
        set_first_board(club, pair: 3, four_spades)
      },
    )
    club.dispute(pair: 1, board: 1)
    club.confirm(pair: 1, board: 1)
    expect club.pair(1).send(Server.travellers.of_board(club.id, 1)).lines?.size == 3
    use_and_withdraw_invitations(club, [club.pair(1)])
  })
}

test "no mark on a pair's own entry tells them who declared at other tables, even if they direct"
    with scenarios {
  set_time_limit(5m)
  role = each(Role.member, Role.director)
  spades_by_east = contract(4, :spades, :east, 10)
  two_worlds.run(
    play,
    worlds => {
      club = three_tables()
      club.set_role(pair: 1, role)
      club.enter(pair: 1, board: 1, spades_by_east)
      _ = set_first_board(club, pair: 2, four_spades)

      // Her entry is doubtful in the first world alone.
      _ = worlds.secretly_either(
        owner: club.director,
        outsiders: [club.pair(1)],
        () => set_first_board(club, pair: 3, four_spades),
        () => set_first_board(club, pair: 3, spades_by_east),
      )

      club.rule(pair: 1, board: 2, four_spades)
      expect club.pair(1).post_call(club.clearing(pair: 1, board: 2)).status()
        == if role is :director { 200 } else { 403 }
      use_and_withdraw_invitations(club, [club.pair(1)])
    },
    except: ["POST /_calls/stages/end_play"],
  )
}

// The proofs say nothing of a call that panics, so this looks for one. All 128 seeds take about
// 50 minutes of processor time. To try them, make `seed: request_search.Seed` the test's parameter.
test "no request panics or breaks a rule" with scenarios {
  set_time_limit(5m)
  seed = request_search.Seed(each(1..=6))

  // These two only save with a fresh invitation, which the search can't make up.
  request_search.run(play, seed, set_up_users, except: [
    "POST /_calls/people/withdraw",
    "POST /_calls/reset/set_password",
  ])
}

// These two writes need a fresh invitation, which two_worlds can't make up.
fn use_and_withdraw_invitations(club: Evening, outsiders: [TestClient]) {
  for at, outsider in outsiders {
    (name, since) = ("newcomer{at}", checkpoint())
    club.director.send(Server.people.invite(name, "{name}@example.com", :member))
    outsider.send(Server.reset.set_password(mailed_code(name, since), "a-password"))

    club.director.send(Server.people.invite("Zed", "mistake{at}@example.com", :member))
    is_director = outsider.send(Server.account.is_director()) catch _ { false }
    withdrawing = Server.people.withdraw(id_of(club.director, "mistake{at}"))
    expect (outsider.post_call(withdrawing).status() == 200) == is_director
  }
}

fn set_first_board(club: Evening, pair: Int, new_score: Score) -> Reply {
  club.director.post_call(club.ruling(pair, board: 1, new_score))
}

// What a director may use comes after `except`, so that a route that's added later is refused too.
const only_for_admins = """
  /_calls/people/* except /_calls/people/list /_calls/people/invite /_calls/people/withdraw
  /_calls/people/set_disabled
  """

// This is called for each of two users, on one server. If the test can't make an export work, it
// prints a line to add here, and a release waits for that.
fn set_up_users(name: Str) -> Customer {
  (user, signed_out, admin) = (joined(name), joined("old-{name}"), signed_in("admin"))
  expect signed_out.post("/_calls/sign_out", "").status() == 204
  ((clerk, clerk_id), (leaver, leaver_id)) =
    (invited("clerk-{name}"), invited("left-{name}", :director))
  admin.send(Server.people.set_role(clerk_id, :director))
  rival = joined("rival-{name}")
  var club = new_game(admin)
  club.sign_up(pair: 1, user, "{name}'s guest")
  user.send(Server.pairs.remove(club.id, user.send(Server.games.overview(club.id)).pairs[0].id))
  club.sign_up(pair: 1, user, "{name}'s guest")
  club.add_guests()
  listed = club.overview().pairs
  admin.send(Server.pairs.move(club.id, listed[1].id, listed[0].id))

  // Starting play and changing a result each work only once. The test has the members try them
  // first, but only if they come last here.
  start_a_game(name, admin, user, rival)
  Customer {
    people: [user, rival],
    staff: [copy admin, copy clerk],  // They may see every user's data.
    staff_only: [
      "/_calls/people/*",
      "/_calls/games/create /_calls/games/update /_calls/games/delete",
      "/_calls/pairs/move",
      "/_calls/stages/* /_calls/rulings/* /_calls/progress/* /_calls/doubts/*",
    ],
    refused: [(signed_out, "/_calls/account/my_name"), (clerk, only_for_admins)],
    leavers: [(leaver, admin.new_call(Server.people.set_disabled(leaver_id, true)))],
  }
}

// The two members meet in the first round, and use each of a pair's mutations.
fn start_a_game(name: Str, director: TestClient, user: TestClient, rival: TestClient) {
  var club = new_game(director)
  club.sign_up(pair: 1, user, "Al")
  club.add_guests(2)
  club.sign_up(pair: 4, rival, "Dot")
  club.start(small_howell)

  club.enter(pair: 4, board: 1, :points(420))
  club.dispute(pair: 1, board: 1)
  club.confirm(pair: 1, board: 1)
  club.enter(pair: 1, board: 2, four_spades)
  club.enter(pair: 1, board: 2, :points(50))
  _ = user.send(Server.travellers.of_board(club.id, 1))
  club.rule(pair: 4, board: 3, none)
  club.rule(pair: 4, board: 4, four_spades)
  club.rule(pair: 4, board: 4, :award(:sixty_forty))
  director.send(club.ruling(pair: 1, board: 1, :points(450), "{name} revoked"))
  club.clear(pair: 4, board: 3)
}
