import calls { Edit }
import tasks
import test_tabs { css }
import server/scenarios { TestClient, becomes_true }
import ./account
import ./game { Stage }
import ./games
import ./helpers/accounts { id_of, invited, joined }
import ./helpers/evening { Evening, signed_up, small_howell }
import ./main { play }
import ./people
import ./scorecards

with scenarios

fn names_in(club: Evening, viewer: TestClient) -> List<Text> {
  viewer.send(Server.games.overview(club.id)).pairs.map(pair => pair.names)
}

test "a member signs up only their own pair, and either partner can withdraw it" {
  play(() => {
    club = signed_up(members: 0)
    ((ann, ann_id), (bo, bo_id), cy) = (invited("ann"), invited("bo"), joined("cy"))
    adding = Server.pairs.add(club.id, :member(ann_id), :member(bo_id))
    expect cy.send(adding) fails e and e.kind is :forbidden
    expect ann.send(Server.pairs.add(club.id, :member(ann_id), :member(ann_id))) fails e
      and e.message == "A pair takes two different people."
    expect ann.send(Server.pairs.add(club.id, :member(ann_id), :member("nobody"))) fails e
      and e.message == "That player isn't a member of the club."
    ann.send(adding)
    expect names_in(club, cy) == ["ann & bo"]

    withdrawing = Server.pairs.remove(club.id, cy.send(Server.games.overview(club.id)).pairs[0].id)
    expect cy.send(withdrawing) fails e and e.kind is :forbidden
    bo.send(withdrawing)
    expect names_in(club, cy).is_empty()
  })
}

test "members who have a partner, or have left the club, can't be picked" {
  play(() => {
    var club = signed_up(members: 0)
    (ann, _, (_, cy_id)) = (joined("ann"), joined("bo"), invited("cy"))
    club.sign_up(pair: 1, ann, "Al")
    club.director.send(Server.people.set_disabled(cy_id, true))
    expect ann.send(Server.pairs.members(club.id)).filter(it => not it.has_pair).map(it => it.name)
      == ["Admin", "bo"]
    expect club.director.send(Server.pairs.add(club.id, :member(cy_id), :guest("Cas"))) fails e
      and e.message == "That player has left the club."
  })
}

test "of three people who pick the same partner at once, one gets them" {
  play(() => {
    club = signed_up(members: 0)
    (rivals, (_, di_id)) = (["ann", "bo", "cy"].map(name => invited(name)), invited("di"))
    simulate(only: [], () => {
      replies = tasks.map_index(3, i => {
        rivals[i].0.post_call(Server.pairs.add(club.id, :member(rivals[i].1), :member(di_id)))
      })

      expect replies.count(reply => reply.contains("di is already in a pair.")) == 2
      expect names_in(club, club.director).size == 1
    })
  })
}

test "a director fills a game with guests, and puts the pairs in order" {
  play(() => {
    club = signed_up(members: 0)
    for number in 1..=36 {
      club.director.send(Server.pairs.add(club.id, :guest("{number}"), :guest(" x ")))
    }

    expect club.director.send(Server.pairs.add(club.id, :guest("37"), :guest("x"))) fails e
      and e.message == "This game is full, with 36 pairs."

    listed = club.overview().pairs
    club.director.send(Server.pairs.move(club.id, listed[0].id, none))
    club.director.send(Server.pairs.move(club.id, listed[1].id, listed[3].id))
    names = names_in(club, club.director)
    expect names[..3] == ["3 & x", "2 & x", "4 & x"] and names[35] == "1 & x"
  })
}

test "pairs sign up on the page, and the director sees them arrive" with test_tabs {
  play(() => {
    club = signed_up(members: 0)
    (ann, bo, cy) = (joined("ann"), joined("bo"), joined("cy"))
    (desk, tab) = (club.open(club.director), club.open(ann))
    expect tab.is_visible("Nobody has signed up yet.")
    tab.click("Sign up")
    expect tab.is_visible("Enter a name of up to 100 characters for each player.")
    tab.type("Your partner", "Bo ")
    tab.click("Sign up")
    expect bo.send(Server.games.overview(club.id)).my_pair == 1

    latecomer = club.open(cy)
    latecomer.type("Your partner", "bo")
    latecomer.click("Sign up")
    expect latecomer.is_visible("bo is already in a pair.")
    expect not latecomer.is_visible("Withdraw ann & bo")

    desk.type("Player", "c")
    desk.click(css("[role=option]", text: "cy"))
    desk.type("Partner", "Dot")
    desk.click("Add pair")
    expect desk.texts(css(".names")) == ["ann & bo", "cy & Dot"] and desk.is_visible("2 pairs")
    tab.click("Withdraw ann & bo")
    expect becomes_true(15s, () => desk.texts(css(".names")) == ["cy & Dot"])
  })
}

test "the director renumbers a pair on the page" with test_tabs {
  play(() => {
    club = signed_up(members: 0, guests: 3)
    desk = club.open(club.director)
    desk.click("Move Ann & Al")
    desk.press("arrowdown")
    desk.press("enter")
    expect becomes_true(
      5s,
      () => names_in(club, club.director) == ["Bo & Bea", "Ann & Al", "Cy & Cas"],
    )
    expect desk.texts(css(".names")) == names_in(club, club.director)
  })
}

test "a name that two members share isn't taken to mean the first of them" with test_tabs {
  play(() => {
    club = signed_up(members: 0)
    (ann, older, newer) = (joined("ann"), joined("Jo"), joined("other"))
    _ = newer.send(Server.account.rename(Edit.of("other", "jo")))
    tab = club.open(ann)
    tab.type("Your partner", "jo")
    tab.click("Sign up")
    expect names_in(club, club.director).is_empty()
    expect tab.is_visible("More than one member is called jo. Pick one from the list.")

    tab.type("Your partner", "j")
    expect tab.texts(css("[role=option]")) == ["Jo (1st to join)", "jo (2nd to join)"]
    tab.click(css("[role=option]", text: "jo (2nd to join)"))
    tab.click("Sign up")
    expect [older, newer].map(it => it.send(Server.games.overview(club.id)).my_pair)
      == [none, some(1)]
  })
}

test "a pair isn't sent to the end if the one that they were put in front of has withdrawn" {
  play(() => {
    club = signed_up(members: 0, guests: 4)
    listed = club.overview().pairs
    club.director.send(Server.pairs.remove(club.id, listed[0].id))
    expect club.director.send(Server.pairs.move(club.id, listed[2].id, listed[0].id)) fails e
      and e.message == "The pairs have just changed. Please move them again."
    expect names_in(club, club.director) == ["Bo & Bea", "Cy & Cas", "Di & Dot"]
  })
}

// Invites someone who hasn't yet accepted, and returns their account's id.
fn invite(director: TestClient, name: Str) -> Text {
  director.send(Server.people.invite(name, "{name}@example.com", :member))
  id_of(director, name)
}

test "a pair is marked as guests once its only invitation is deleted" with test_tabs {
  play(() => {
    club = signed_up(members: 0)
    eve_id = invite(club.director, "Eve")
    club.director.send(Server.pairs.add(club.id, :member(eve_id), :guest("Gus")))
    desk = club.open(club.director)
    expect desk.texts(css(".names")) == ["Eve & Gus"] and not desk.is_visible("Guests")

    club.director.send(Server.people.withdraw(eve_id))
    desk.reload()
    expect desk.texts(css(".names")) == ["Eve & Gus"] and desk.is_visible("Guests")
  })
}

test "a disabled member isn't a guest" with test_tabs {
  play(() => {
    (club, (_, flo_id)) = (signed_up(), invited("flo"))
    club.director.send(Server.pairs.add(club.id, :member(flo_id), :guest("Gus")))
    club.director.send(Server.people.set_disabled(flo_id, true))
    desk = club.open(club.director)
    expect desk.is_visible("flo & Gus") and not desk.is_visible("Guests")
  })
}

test "a member still enters results once their partner's invitation is deleted" {
  play(() => {
    var club = signed_up()
    (flo, flo_id) = invited("flo")
    eve_id = invite(club.director, "Eve")
    club.director.send(Server.pairs.add(club.id, :member(eve_id), :member(flo_id)))
    club.start(small_howell)
    club.director.send(Server.people.withdraw(eve_id))

    club.players[5] = flo
    card = flo.send(Server.scorecards.mine(club.id))
    expect card.pair.number == 5 and card.pair.names == "Eve & flo"
    board = card.rounds[0].lines[0].entry.board
    club.enter(pair: 5, board, :points(420))
    expect club.entry(pair: 5, board).score == :points(420)
  })
}

type Account = never_had | accepted | pending | deleted | deleted_and_invited_again

fn entrant_with(account: Account, director: TestClient, name: Str) -> Entrant {
  match account {
    :never_had => :guest(name)
    :accepted => :member(invited(name).1)
    else => :member(invite(director, name))
  }
}

test "at any stage, a pair is guests just when neither player's account is on the People screen" {
  (accounts, stage) = ([each(Account.all), each(Account.all)], each(Stage.all))
  play(() => {
    (club, names) = (signed_up(), ["eve", "gus"])
    (director, overview) = (club.director, Server.games.overview(club.id))
    entrants = List.filled_by(2, at => entrant_with(accounts[at], director, names[at]))
    director.send(Server.pairs.add(club.id, entrants[0], entrants[1]))
    if stage is not :signing_up { club.start(small_howell) }
    if stage is :ended { club.end_play() }

    var expected = director.send(overview)
    for at, name in names {
      if accounts[at] is :deleted | :deleted_and_invited_again {
        director.send(Server.people.withdraw(id_of(director, name)))
      }

      if accounts[at] is :deleted_and_invited_again { _ = invite(director, name) }
    }

    // Nothing else about the game changes, such as the pair's names, number or seats.
    expected.pairs[4].has_account =
      director.send(Server.people.list()).any(person => entrants.has(:member(person.id)))
    expect director.send(overview) == expected
  })
}
