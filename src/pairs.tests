import calls { Edit }
import tasks
import test_tabs { css }
import server/scenarios { TestClient, becomes_true }
import ./account
import ./evening { signed_up, small_howell }
import ./game { Stage }
import ./games { monday_pairs }
import ./helpers/accounts { id_of, invited, joined, signed_in }
import ./main { play }
import ./people
import ./scorecards
import ./stages

with scenarios

// Signs a member up with a guest as their partner.
pub fn sign_up(member: TestClient, game_id: Str, guest: Str) {
  me = member.send(Server.pairs.members(game_id)).first_where(it => it.is_me)
    else panic("they're a member")
  member.send(Server.pairs.add(game_id, :member(me.id), :guest(guest)))
}

fn new_game() -> (TestClient, Text) {
  director = signed_in("admin")
  (director, director.send(Server.games.create(monday_pairs())))
}

fn names_in(viewer: TestClient, game_id: Str) -> List<Text> {
  viewer.send(Server.games.overview(game_id)).pairs.map(pair => pair.names)
}

test "a member signs up only their own pair, and either partner can withdraw it" {
  play(() => {
    (_, id) = new_game()
    ((ann, ann_id), (bo, bo_id), cy) = (invited("ann"), invited("bo"), joined("cy"))
    adding = Server.pairs.add(id, :member(ann_id), :member(bo_id))
    expect cy.send(adding) fails e and e.kind is :forbidden
    expect ann.send(Server.pairs.add(id, :member(ann_id), :member(ann_id))) fails e
      and e.message == "A pair takes two different people."
    expect ann.send(Server.pairs.add(id, :member(ann_id), :member("nobody"))) fails e
      and e.message == "That player isn't a member of the club."
    ann.send(adding)
    expect names_in(cy, id) == ["ann & bo"]

    withdrawing = Server.pairs.remove(id, cy.send(Server.games.overview(id)).pairs[0].id)
    expect cy.send(withdrawing) fails e and e.kind is :forbidden
    bo.send(withdrawing)
    expect names_in(cy, id).is_empty()
  })
}

test "members who have a partner, or have left the club, can't be picked" {
  play(() => {
    (director, id) = new_game()
    (ann, _, (_, cy_id)) = (joined("ann"), joined("bo"), invited("cy"))
    sign_up(ann, id, "Al")
    director.send(Server.people.set_disabled(cy_id, true))
    expect ann.send(Server.pairs.members(id)).filter(it => not it.has_pair).map(it => it.name)
      == ["Admin", "bo"]
    expect director.send(Server.pairs.add(id, :member(cy_id), :guest("Cas"))) fails e
      and e.message == "That player has left the club."
  })
}

test "of three people who pick the same partner at once, one gets them" {
  play(() => {
    (director, id) = new_game()
    (rivals, (_, di_id)) = (["ann", "bo", "cy"].map(name => invited(name)), invited("di"))
    simulate(only: [], () => {
      replies = tasks.map_index(3, i => {
        rivals[i].0.post_call(Server.pairs.add(id, :member(rivals[i].1), :member(di_id)))
      })

      expect replies.count(reply => reply.contains("di is already in a pair.")) == 2
      expect names_in(director, id).size == 1
    })
  })
}

test "a director fills a game with guests, and puts the pairs in order" {
  play(() => {
    (director, id) = new_game()
    for number in 1..=36 {
      director.send(Server.pairs.add(id, :guest("{number}"), :guest(" x ")))
    }

    expect director.send(Server.pairs.add(id, :guest("37"), :guest("x"))) fails e
      and e.message == "This game is full, with 36 pairs."

    listed = director.send(Server.games.overview(id)).pairs
    director.send(Server.pairs.move(id, listed[0].id, none))
    director.send(Server.pairs.move(id, listed[1].id, listed[3].id))
    names = names_in(director, id)
    expect names[..3] == ["3 & x", "2 & x", "4 & x"] and names[35] == "1 & x"
  })
}

test "pairs sign up on the page, and the director sees them arrive" with test_tabs {
  play(() => {
    (director, id) = new_game()
    (ann, bo, cy) = (joined("ann"), joined("bo"), joined("cy"))
    (desk, tab) = (director.open_tab("/games/{id}"), ann.open_tab("/games/{id}"))
    expect tab.is_visible("Nobody has signed up yet.")
    tab.click("Sign up")
    expect tab.is_visible("Enter a name of up to 100 characters for each player.")
    tab.type("Your partner", "Bo ")
    tab.click("Sign up")
    expect bo.send(Server.games.overview(id)).my_pair == 1

    latecomer = cy.open_tab("/games/{id}")
    latecomer.type("Your partner", "bo")
    latecomer.click("Sign up")
    expect latecomer.is_visible("bo is already in a pair.")
    expect not latecomer.is_visible("Withdraw ann & bo")

    desk.type("Player", "c")
    desk.click(css("[role=option]", text: "cy"))
    desk.type("Partner", "Dot")
    desk.click("Add pair")
    expect desk.texts(css(".names")) == ["ann & bo", "cy & Dot"] and desk.is_visible("2 pairs")
    tab.click("Withdraw ann & bo")
    expect becomes_true(15s, () => desk.texts(css(".names")) == ["cy & Dot"])
  })
}

test "the director renumbers a pair on the page" with test_tabs {
  play(() => {
    (director, id) = new_game()
    for name in ["Al", "Bea", "Cas"] {
      director.send(Server.pairs.add(id, :guest(name), :guest("Gil")))
    }

    desk = director.open_tab("/games/{id}")
    desk.click("Move Al & Gil")
    desk.press("arrowdown")
    desk.press("enter")
    expect becomes_true(5s, () => names_in(director, id) == ["Bea & Gil", "Al & Gil", "Cas & Gil"])
    expect desk.texts(css(".names")) == names_in(director, id)
  })
}

test "a name that two members share isn't taken to mean the first of them" with test_tabs {
  play(() => {
    (director, id) = new_game()
    (ann, older, newer) = (joined("ann"), joined("Jo"), joined("other"))
    _ = newer.send(Server.account.rename(Edit.of("other", "jo")))
    tab = ann.open_tab("/games/{id}")
    tab.type("Your partner", "jo")
    tab.click("Sign up")
    expect names_in(director, id).is_empty()
    expect tab.is_visible("More than one member is called jo. Pick one from the list.")

    tab.type("Your partner", "j")
    expect tab.texts(css("[role=option]")) == ["Jo (1st to join)", "jo (2nd to join)"]
    tab.click(css("[role=option]", text: "jo (2nd to join)"))
    tab.click("Sign up")
    expect [older, newer].map(it => it.send(Server.games.overview(id)).my_pair) == [none, some(1)]
  })
}

test "a pair isn't sent to the end if the one that they were put in front of has withdrawn" {
  play(() => {
    (director, id) = new_game()
    for name in ["Al", "Bea", "Cas", "Dot"] {
      director.send(Server.pairs.add(id, :guest(name), :guest("Gil")))
    }

    listed = director.send(Server.games.overview(id)).pairs
    director.send(Server.pairs.remove(id, listed[0].id))
    expect director.send(Server.pairs.move(id, listed[2].id, listed[0].id)) fails e
      and e.message == "The pairs have just changed. Please move them again."
    expect names_in(director, id) == ["Bea & Gil", "Cas & Gil", "Dot & Gil"]
  })
}

// Invites someone who hasn't yet accepted, and returns their account's id.
fn invite(director: TestClient, name: Str) -> Text {
  director.send(Server.people.invite(name, "{name}@example.com", :member))
  id_of(director, name)
}

test "a pair is marked as guests once its only invitation is deleted" with test_tabs {
  play(() => {
    (director, id) = new_game()
    eve_id = invite(director, "Eve")
    director.send(Server.pairs.add(id, :member(eve_id), :guest("Gus")))
    desk = director.open_tab("/games/{id}")
    expect desk.texts(css(".names")) == ["Eve & Gus"] and not desk.is_visible("Guests")

    director.send(Server.people.withdraw(eve_id))
    desk.reload()
    expect desk.texts(css(".names")) == ["Eve & Gus"] and desk.is_visible("Guests")
  })
}

test "a disabled member isn't a guest" with test_tabs {
  play(() => {
    (club, (_, flo_id)) = (signed_up(), invited("flo"))
    club.director.send(Server.pairs.add(club.id, :member(flo_id), :guest("Gus")))
    club.director.send(Server.people.set_disabled(flo_id, true))
    desk = club.director.open_tab("/games/{club.id}")
    expect desk.is_visible("flo & Gus") and not desk.is_visible("Guests")
  })
}

test "a member still enters results once their partner's invitation is deleted" {
  play(() => {
    (club, (flo, flo_id)) = (signed_up(), invited("flo"))
    eve_id = invite(club.director, "Eve")
    club.director.send(Server.pairs.add(club.id, :member(eve_id), :member(flo_id)))
    club.director.send(club.starting(small_howell))
    club.director.send(Server.people.withdraw(eve_id))

    card = flo.send(Server.scorecards.mine(club.id))
    expect card.pair.number == 5 and card.pair.names == "Eve & flo"
    board = card.rounds[0].lines[0].entry.board
    club.enter(flo, board, 420)
    expect club.entry(flo, board).score == :points(420)
  })
}

type Account = never_had | accepted | pending | deleted | deleted_and_invited_again

fn entrant_with(account: Account, director: TestClient, name: Str) -> Entrant {
  match account {
    :never_had => :guest(name)
    :accepted => :member(invited(name).1)
    else => :member(invite(director, name))
  }
}

test "at any stage, a pair is guests just when neither player's account is on the People screen" {
  (accounts, stage) = ([each(Account.all), each(Account.all)], each(Stage.all))
  play(() => {
    (club, names) = (signed_up(), ["eve", "gus"])
    (director, overview) = (club.director, Server.games.overview(club.id))
    entrants = List.filled_by(2, at => entrant_with(accounts[at], director, names[at]))
    director.send(Server.pairs.add(club.id, entrants[0], entrants[1]))
    if stage is not :signing_up { director.send(club.starting(small_howell)) }
    if stage is :ended { director.send(Server.stages.end_play(club.id)) }

    var expected = director.send(overview)
    for at, name in names {
      if accounts[at] is :deleted | :deleted_and_invited_again {
        director.send(Server.people.withdraw(id_of(director, name)))
      }

      if accounts[at] is :deleted_and_invited_again { _ = invite(director, name) }
    }

    // Nothing else about the game changes, such as the pair's names, number or seats.
    expected.pairs[4].has_account =
      director.send(Server.people.list()).any(person => entrants.has(:member(person.id)))
    expect director.send(overview) == expected
  })
}
