import calls { Seen }
import server/access_test { Customer }
import server/request_search
import server/scenarios { Reply, TestClient, anonymous, checkpoint }
import server/two_worlds
import ../share/movement { Plan }
import ../share/score { Points }
import ./account
import ./evening { Evening, in_play, signed_up, small_howell }
import ./games { monday_pairs }
import ./helpers/accounts { id_of, invited, joined, mailed_code, signed_in }
import ./helpers/scores { contract, four_spades }
import ./main { play }
import ./pairs { sign_up }
import ./people
import ./reset
import ./results
import ./roles { Role }
import ./rulings
import ./stages
import ./travellers

// This fails if a user can see or change what's another's, or use what's only for staff. It finds
// each export by itself, so keep it when you replace the example. If the app is meant to share
// something, list that here.
test "each route keeps users apart" with scenarios {
  set_time_limit(5m)
  access_test.run(play, set_up_users, [
    :shared("/_calls/account/join"),
    :shared("/_calls/reset/*"),
    :shared("/_calls/games/list /_calls/games/overview /_calls/standings/of_game"),
    :shared("/_calls/pairs/members /_calls/pairs/add"),
    :shared_input("/_calls/pairs/remove", "game_id"),
    :shared_input("/_calls/travellers/* /_calls/scorecards/*", "game_id"),
  ])
}

// The test above lets a `:shared` route send anything. This one plays a scene twice, changing only
// a secret, and fails if any route then sends an outsider something different. Copy it for each
// thing that your app hides, such as a private title or a bid.
test "only directors can tell what a member's email address is" with scenarios {
  set_time_limit(5m)
  two_worlds.run(play, worlds => {
    club = signed_up()
    (admin, bo) = (club.director, club.bo)
    _ = worlds.secretly_either(
      owner: admin,
      outsiders: [copy bo, anonymous()],
      () => admin.post_call(Server.people.invite("Eve", "eve@example.com", :member)),
      () => admin.post_call(Server.people.invite("Eve", "eva@example.com", :member)),
    )

    last_pair = admin.send(Server.games.overview(club.id)).pairs[3]
    admin.send(Server.pairs.move(club.id, last_pair.id, none))
    admin.send(club.starting(small_howell))
    club.enter(club.cy, 1, 420)
    club.dispute(bo, 1)
    club.confirm(bo, 1)
    ruling = Server.rulings.set_result(club.id, Seen.of(club.entry(bo, 1)), :points(50), "")
    expect bo.send(ruling) fails e and e.kind is :forbidden
    expect anonymous().send(ruling) fails e and e.kind is :signed_out
    admin.send(ruling)
    expect bo.send(club.clearing(bo, 1)) fails e and e.kind is :forbidden
    use_and_withdraw_invitations(club, [copy bo, anonymous()])
  })
}

test "nothing tells a result to a pair whose own isn't confirmed, a playing director or an onlooker"
    with scenarios {
  set_time_limit(5m)
  role = each(Role.member, Role.director)
  (one, other) = each(
    (Score.points(450), Score.points(-50)),
    (Score.award(:sixty_forty), Score.award(:forty_sixty)),
  )

  // Ending play is meant to show every result.
  two_worlds.run(
    play,
    worlds => {
      (club, onlooker) = (in_play(), joined("Kim"))
      club.director.send(Server.people.set_role(id_of(club.director, "Ann"), role))
      club.enter(club.ann, 1, 420)
      club.agree(2, club.ann, club.di, 90)
      _ = worlds.secretly_either(
        owner: club.director,
        outsiders: [copy club.ann, copy onlooker],
        () => set_first_board(club, club.bo, one),
        () => set_first_board(club, club.bo, other),
      )

      // A right guess mustn't get a different refusal from a wrong one.
      guess = Seen.of(Entry { ..club.entry(club.bo, 1), score: one })
      for outsider in [copy club.ann, copy onlooker] {
        _ = outsider.post_call(Server.results.enter(club.id, guess, :points(0)))
        _ = outsider.post_call(Server.results.confirm(club.id, guess))
        _ = outsider.post_call(Server.results.dispute(club.id, guess))
        _ = outsider.post_call(Server.rulings.set_result(club.id, guess, none, ""))
        _ = outsider.post_call(Server.rulings.clear_result(club.id, guess, ""))
      }

      // Nor may a call that works, such as correcting a board that she can see.
      ruling =
        Server.rulings.set_result(club.id, Seen.of(club.entry(club.ann, 2)), :points(120), "")
      expect club.ann.post_call(ruling).status() == if role is :director { 200 } else { 403 }
      expect club.ann.post_call(club.clearing(club.ann, 2)).status()
        == if role is :director { 200 } else { 403 }
      club.enter(club.bo, 5, 100)
      club.dispute(club.ann, 5)
      use_and_withdraw_invitations(club, [copy club.ann, onlooker])
    },
    except: ["POST /_calls/stages/end_play"],
  )
}

test "once a pair's result is cleared, nothing tells them another table's, even if they direct"
    with scenarios {
  set_time_limit(5m)
  role = each(Role.member, Role.director)
  two_worlds.run(
    play,
    worlds => {
      club = in_play()
      club.director.send(Server.people.set_role(id_of(club.director, "Ann"), role))
      for board in [1, 2] { club.agree(board, club.ann, club.di, 420) }
      club.director.send(club.clearing(club.ann, 1))
      _ = worlds.secretly_either(
        owner: club.director,
        outsiders: [copy club.ann],
        () => set_first_board(club, club.bo, :points(450)),
        () => set_first_board(club, club.bo, :points(-50)),
      )

      // Her own writes have to work too.
      club.enter(club.ann, 1, 420)
      club.enter(club.bo, 5, 100)
      club.dispute(club.ann, 5)
      club.confirm(club.ann, 5)
      setting = Server.rulings.set_result(club.id, Seen.of(club.entry(club.ann, 2)), :points(0), "")
      _ = club.ann.post_call(setting)
      _ = club.ann.post_call(club.clearing(club.ann, 2))
      use_and_withdraw_invitations(club, [copy club.ann])
    },
    except: ["POST /_calls/stages/end_play"],
  )
}

test "nothing tells other tables an entry that never counted, even after play" with scenarios {
  set_time_limit(5m)
  two_worlds.run(play, worlds => {
    (club, onlooker) = (in_play(), joined("Kim"))

    _ = worlds.secretly_either(
      owner: club.ann,
      outsiders: [copy club.bo, copy onlooker],
      () => enter_four_boards(club, 420),
      () => enter_four_boards(club, -50),
    )

    // The entry on board 1 is left unconfirmed, and the others meet each way of being settled.
    club.rule(club.ann, 2, :points(90))
    club.dispute(club.cy, 3)
    club.rule(club.ann, 3, :points(90))
    club.rule(club.ann, 4, none)

    // Bo's own writes have to work too.
    club.enter(club.cy, 1, 110)
    club.dispute(club.bo, 1)
    club.confirm(club.bo, 1)
    club.enter(club.bo, 2, 110)
    club.director.send(Server.stages.end_play(club.id))
    use_and_withdraw_invitations(club, [copy club.bo, onlooker])
  })
}

// Bo is at the other table for each of these.
fn enter_four_boards(club: Evening, points: Points) -> Reply {
  for board in 1..=3 { club.enter(club.ann, board, points) }
  club.ann.post_call(club.entering(club.ann, 4, points))
}

test "nothing tells a pair which of the others did better on a board" with scenarios {
  set_time_limit(5m)

  // The second ties with four spades.
  other = each(Score.points(-50), Score.points(420), Score.award(:sixty_forty))
  two_worlds.run(play, worlds => {
    club = signed_up()
    for name in ["Ed", "Flo"] {
      club.director.send(Server.pairs.add(club.id, :guest(name), :guest("Gil")))
    }

    club.director.send(club.starting(Plan { movement: :mitchell, rounds: 3, boards_per_round: 1 }))
    club.enter(club.di, 1, 170)
    _ = worlds.secretly_either(
      owner: club.director,
      outsiders: [copy club.ann],
      () => {
        _ = set_first_board(club, club.bo, four_spades)
        set_first_board(club, club.cy, other)
      },
      () => {
        _ = set_first_board(club, club.bo, other)
        set_first_board(club, club.cy, four_spades)
      },
    )
    club.dispute(club.ann, 1)
    club.confirm(club.ann, 1)
    expect club.ann.send(Server.travellers.of_board(club.id, 1)).lines?.size == 3
    use_and_withdraw_invitations(club, [copy club.ann])
  })
}

test "no mark on a pair's own entry tells them who declared at other tables, even if they direct"
    with scenarios {
  set_time_limit(5m)
  role = each(Role.member, Role.director)
  spades_by_east = contract(4, :spades, :east, 10)
  two_worlds.run(
    play,
    worlds => {
      club = signed_up()
      for name in ["Ed", "Flo"] {
        club.director.send(Server.pairs.add(club.id, :guest(name), :guest("Gil")))
      }

      plan = Plan { movement: :mitchell, rounds: 3, boards_per_round: 1 }
      club.director.send(club.starting(plan))
      club.director.send(Server.people.set_role(id_of(club.director, "Ann"), role))
      club.ann.send(Server.results.enter(club.id, Seen.of(club.entry(club.ann, 1)), spades_by_east))
      _ = set_first_board(club, club.bo, four_spades)

      // Her entry is doubtful in the first world alone.
      _ = worlds.secretly_either(
        owner: club.director,
        outsiders: [copy club.ann],
        () => set_first_board(club, club.cy, four_spades),
        () => set_first_board(club, club.cy, spades_by_east),
      )

      club.rule(club.ann, 2, four_spades)
      expect club.ann.post_call(club.clearing(club.ann, 2)).status()
        == if role is :director { 200 } else { 403 }
      use_and_withdraw_invitations(club, [copy club.ann])
    },
    except: ["POST /_calls/stages/end_play"],
  )
}

test "a record that an older release saved starts from \"not played\" only if it's a clearing" {
  (db, played) = (State {}, Game { details: monday_pairs() })
  who = Viewer { game_id: "g", game: played, member_id: "di", is_director: true }
  is_clearing = each(false, true)
  older = Ruling {
    director: "Di",
    at: Moment.epoch(),
    old_score: none,
    new_score: none,
    reason: "",
    is_clearing,
  }

  expect shown_ruling(db, who, 1, 1, older).was_not_played == is_clearing
  expect not shown_ruling(db, who, 1, 1, Ruling { ..older, old_score: :points(90) }).was_not_played
}

// The proofs say nothing of a call that panics, so this looks for one. All 128 seeds take about
// 50 minutes of processor time. To try them, make `seed: request_search.Seed` the test's parameter.
test "no request panics or breaks a rule" with scenarios {
  set_time_limit(5m)
  seed = request_search.Seed(each(1..=6))

  // These two only save with a fresh invitation, which the search can't make up.
  request_search.run(play, seed, set_up_users, except: [
    "POST /_calls/people/withdraw",
    "POST /_calls/reset/set_password",
  ])
}

// These two writes need a fresh invitation, which two_worlds can't make up.
fn use_and_withdraw_invitations(club: Evening, outsiders: [TestClient]) {
  for at, outsider in outsiders {
    (name, since) = ("newcomer{at}", checkpoint())
    club.director.send(Server.people.invite(name, "{name}@example.com", :member))
    outsider.send(Server.reset.set_password(mailed_code(name, since), "a-password"))

    club.director.send(Server.people.invite("Zed", "mistake{at}@example.com", :member))
    is_director = outsider.send(Server.account.is_director()) catch _ { false }
    withdrawing = Server.people.withdraw(id_of(club.director, "mistake{at}"))
    expect (outsider.post_call(withdrawing).status() == 200) == is_director
  }
}

fn set_first_board(club: Evening, player: TestClient, new_score: Score) -> Reply {
  seen = Seen.of(club.entry(player, 1))
  club.director.post_call(Server.rulings.set_result(club.id, seen, new_score, ""))
}

// List what a lower role may use after `except`, so that a route that's added later is refused too.
const only_for_admins = """
  /_calls/people/* except /_calls/people/list /_calls/people/invite /_calls/people/withdraw
  /_calls/people/set_disabled
  """

// This is called for each of two users, on one server. If the test can't make an export work, it
// prints a line to add here, and a release waits for that.
fn set_up_users(name: Str) -> Customer {
  (user, signed_out, admin) = (joined(name), joined("old-{name}"), signed_in("admin"))
  expect signed_out.post("/_calls/sign_out", "").status() == 204
  ((clerk, clerk_id), (leaver, leaver_id)) =
    (invited("clerk-{name}"), invited("left-{name}", :director))
  admin.send(Server.people.set_role(clerk_id, :director))
  rival = joined("rival-{name}")
  game_id = admin.send(Server.games.create(monday_pairs()))
  sign_up(user, game_id, "{name}'s guest")
  user.send(Server.pairs.remove(game_id, user.send(Server.games.overview(game_id)).pairs[0].id))
  sign_up(user, game_id, "{name}'s guest")
  admin.send(Server.pairs.add(game_id, :guest("Ed"), :guest("Eve")))
  listed = admin.send(Server.games.overview(game_id)).pairs
  admin.send(Server.pairs.move(game_id, listed[1].id, listed[0].id))

  // Starting play and changing a result each work only once. The test has the members try them
  // first, but only if they come last here.
  start_a_game(name, admin, user, rival)
  Customer {
    people: [user, rival],
    staff: [copy admin, copy clerk],  // They may see every user's data.
    staff_only: [
      "/_calls/people/*",
      "/_calls/games/create /_calls/games/update /_calls/games/delete",
      "/_calls/pairs/move",
      "/_calls/stages/* /_calls/rulings/* /_calls/progress/*",
    ],
    refused: [(signed_out, "/_calls/account/my_name"), (clerk, only_for_admins)],
    leavers: [(leaver, admin.new_call(Server.people.set_disabled(leaver_id, true)))],
  }
}

// The two members meet in the first round, and use each of a pair's mutations.
fn start_a_game(name: Str, director: TestClient, user: TestClient, rival: TestClient) {
  id = director.send(Server.games.create(monday_pairs()))
  sign_up(user, id, "Al")
  for _ in 0..2 {
    director.send(Server.pairs.add(id, :guest("Ed"), :guest("Eve")))
  }

  sign_up(rival, id, "Dot")

  club = Evening { id, director, ann: user, bo: anonymous(), cy: anonymous(), di: rival }
  director.send(club.starting(small_howell))
  club.enter(rival, 1, 420)
  club.dispute(user, 1)
  club.confirm(user, 1)
  user.send(Server.results.enter(id, Seen.of(club.entry(user, 2)), four_spades))
  club.enter(user, 2, 50)
  _ = user.send(Server.travellers.of_board(id, 1))
  club.rule(rival, 3, none)
  club.rule(rival, 4, four_spades)
  club.rule(rival, 4, :award(:sixty_forty))
  director.send(
    Server.rulings.set_result(id, Seen.of(club.entry(user, 1)), :points(450), "{name} revoked")
  )
  director.send(club.clearing(rival, 3))
}
