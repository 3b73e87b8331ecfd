import test_tabs { css, open_tab }
import time
import server/scenarios
import ./account { join_by_form, joined, signed_in }
import ./main { play }

pub fn monday_pairs() -> Details {
  Details { title: "Monday Pairs", date: time.Date.parse("2027-03-01") else panic("it's a date") }
}

test "a director sets up a game, and a member sees it" with scenarios, test_tabs {
  play(() => {
    member = open_tab("/")
    join_by_form(member, "ann")
    expect member.is_visible("No games yet") and not member.is_visible("New game")

    director = signed_in("admin").open_tab("/")
    director.click("New game")
    director.type("Title", " ")
    director.click("Create game")
    expect director.is_visible("Enter a title of up to 80 characters.")
    director.type("Title", "Monday Pairs")
    director.click("Create game")
    member.reload()
    expect member.texts(css(".games strong")) == ["Monday Pairs"]
  })
}

test "a member can't set up a game" with scenarios {
  play(() => {
    expect joined("ann").send(Server.games.create(monday_pairs())) fails e and e.kind is :forbidden
  })
}
