import test_tabs { BrowserTab, css }
import server/scenarios { wait }
import ../share/movement { Movement }
import ./games
import ./helpers/accounts { id_of, invited, joined }
import ./helpers/evening { in_play, signed_up, small_howell }
import ./main { play }
import ./pairs { Entrant }
import ./people
import ./travellers

with scenarios

test "only a director starts play, with a plan that suits the pairs that they saw" {
  play(() => {
    club = signed_up()
    for_four = club.starting(small_howell)
    expect club.pair(1).send(for_four) fails e and e.kind is :forbidden
    expect club.start(Plan { ..small_howell, movement: :mitchell }) fails e
      and e.message == "A Mitchell doesn't suit 4 pairs."
    club.add_guests()
    expect club.director.send(for_four) fails e
      and e.message.contains("The pairs have just changed.")
    club.start(small_howell)
    expect club.start(small_howell) fails e and e.message == "Play has already started."
  })
}

test "a game in play keeps its pairs and can't be deleted, unless it goes back to sign-up" {
  play(() => {
    club = in_play()
    leaving =
      Server.pairs.remove(club.id, club.pair(1).send(Server.games.overview(club.id)).pairs[0].id)
    expect club.pair(1).send(leaving) fails e
      and e.message == "Play has started, so the pairs can't change."
    expect club.director.send(Server.games.delete(club.id)) fails e
      and e.message == "A game can't be deleted once play has started."
    expect club.pair(1).send(Server.stages.return_to_sign_up(club.id)) fails e
      and e.kind is :forbidden

    club.director.send(Server.stages.return_to_sign_up(club.id))
    club.pair(1).send(leaving)
    club.director.send(Server.games.delete(club.id))
    expect club.pair(1).send(Server.games.overview(club.id)) fails e and e.kind is :not_found
  })
}

test "the director seats five pairs, and everyone sees who sits where" with test_tabs {
  play(() => {
    club = signed_up(guests: 1)
    desk = club.open(club.director)
    desk.click("Start play")
    desk.click("Mitchell")
    desk.type("Boards in each round", "3")
    expect desk.texts(css(".plan li")) == [
      "3 tables use boards 1 to 9. Each pair plays 6 or 9.",
      "North–South stay. East–West move up a table, and the boards move down.",
      "One pair sits out each round.",
    ]
    desk.click("Seat the pairs")
    expect desk.address() == "/games/{club.id}/seating"

    tab = club.open(club.pair(1), "seating")
    tab.click("Round 2")
    expect tab.texts(css("tbody td"))
      == ["2", "2 Bo & Bea", "4 Di & Dot", "7–9", "3", "3 Cy & Cas", "5 Ed & Pat", "1–3"]
    expect tab.is_visible("Ann & Al sit out.") and not tab.is_visible("More")
  })
}

test "the director renames a game, and deletes it" with test_tabs {
  play(() => {
    club = signed_up()
    desk = club.open(club.director)
    desk.click("More")
    desk.click("Edit title or date")
    desk.type("Title", "Spring Cup")
    desk.click("Save")
    expect desk.texts(css("h1")) == ["Spring Cup"]
    desk.click("More")
    desk.click("Delete game")
    desk.click("Delete")
    expect desk.is_visible("No games yet")
  })
}

test "five pairs in a short Howell aren't told of a table or boards that they never use"
    with test_tabs {
  play(() => {
    club = in_play(guests: 1)
    summary = club.open(club.pair(1), "seating").texts(css(".plan li"))
    expect summary[0].starts_with("2 tables ") and summary[0].contains("boards 1 to 6.")
  })
}

test "the summary that a director is shown describes the schedule that's then saved"
    with test_tabs {
  (movement, pairs, is_short) = (each(Movement.all), each(5..=8), each(false, true))
  play(() => {
    club = signed_up(guests: pairs - 4)
    desk = club.open(club.director)
    desk.click("Start play")
    desk.click(movement.label)
    if is_short { desk.type("Rounds", "{movement.fewest_rounds(pairs)}") }
    summary = desk.texts(css(".plan li"))
    desk.click("Seat the pairs")
    expect desk.texts(css(".plan li")) == summary

    schedule = club.pair(1).send(Server.games.overview(club.id)).schedule
    expect summary[0].starts_with("{Set.of(schedule.map(it => it.table)).size} tables ")
    expect summary[0].contains("boards 1 to {Set.of(schedule.flat_map(it => it.boards)).size}.")
  })
}

// The warnings that a director is given as they choose the movement.
fn notices(desk: BrowserTab) -> List<Text> { desk.texts(css("dialog .alert")) }

fn playing_in(names: Str) -> Text {
  "You're playing in {names}. You can't see or correct a board until your own result on it is confirmed."
}

test "a director whom a member named as partner is told so, and can still start" with test_tabs {
  play(() => {
    (club, dee) = (signed_up(), joined("Dee"))
    (ann_id, dee_id) = (id_of(club.director, "Ann"), id_of(club.director, "Dee"))
    club.director.send(Server.people.set_role(dee_id, :director))
    anns_pair = club.pair(1).send(Server.games.overview(club.id)).pairs[0]
    club.pair(1).send(Server.pairs.remove(club.id, anns_pair.id))
    club.pair(1).send(Server.pairs.add(club.id, :member(ann_id), :member(dee_id)))

    (desk, dees_desk) = (club.open(club.director), club.open(dee))
    desk.click("Start play")
    expect notices(desk).is_empty()
    dees_desk.click("Start play")
    expect notices(dees_desk) == [playing_in("Ann & Dee")]
    dees_desk.click("Seat the pairs")
    expect dee.send(Server.games.overview(club.id)).stage is :playing
  })
}

type Place = first | second | namesake_of_a_guest | withdrawn

test "whenever a director starts play, they've been warned just if the boards are closed to them"
    with test_tabs {
  (place, is_dialog_open, is_moved) = (each(Place.all), each(false, true), each(false, true))
  play(() => {
    club = signed_up()
    (overview, desk) = (Server.games.overview(club.id), club.open(club.director))
    if is_dialog_open { desk.click("Start play") }

    // One pair comes and one goes, so their number doesn't give the change away.
    (kim, kim_id) = invited("kim")
    (partner, admin) = (Entrant.member(kim_id), Entrant.member(id_of(club.director, "admin")))
    (first, second, names) = match place {
      :first => (admin, partner, "Admin & kim")
      :second | :withdrawn => (partner, admin, "kim & Admin")
      :namesake_of_a_guest => (partner, Entrant.guest("Admin"), "kim & Admin")
    }

    kim.send(Server.pairs.add(club.id, first, second))
    listed = kim.send(overview).pairs
    if is_moved {
      club.director.send(Server.pairs.move(club.id, listed[4].id, listed[0].id))
    }

    club.director.send(
      Server.pairs.remove(club.id, listed[if place is :withdrawn { 4 } else { 3 }].id)
    )
    wait(20s)
    if not is_dialog_open { desk.click("Start play") }

    // The first press is stopped if the pairs changed while the dialog was open.
    shown = notices(desk)
    desk.click("Seat the pairs")
    if kim.send(overview).stage is :signing_up { desk.click("Seat the pairs") }
    expect kim.send(overview).stage is :playing
    may_correct = club.director.send(Server.travellers.of_board(club.id, 1)).may_correct
    expected: List<Text> = if may_correct { [] } else { [playing_in(names)] }
    expect shown == expected
  })
}
