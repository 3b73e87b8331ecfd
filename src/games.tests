import test_tabs { css, open_tab }
import server/scenarios
import ./helpers/accounts { join_by_form, joined, signed_in }
import ./helpers/evening { after_four_boards, monday_pairs, new_game, small_howell }
import ./main { play }

test "a director sets up a game, and a member sees it" with scenarios, test_tabs {
  play(() => {
    member = open_tab("/")
    join_by_form(member, "ann")
    expect member.is_visible("No games yet") and not member.is_visible("New game")

    director = signed_in("admin").open_tab("/")
    director.click("New game")
    director.type("Title", " ")
    director.click("Create game")
    expect director.is_visible("Enter a title of up to 80 characters.")
    director.type("Title", "Monday Pairs")
    director.click("Create game")
    member.reload()
    expect member.texts(css(".games a")) == ["Monday Pairs"]
  })
}

test "a member can't set up a game" with scenarios {
  play(() => {
    expect joined("ann").send(Server.games.create(monday_pairs())) fails e and e.kind is :forbidden
  })
}

test "the first screen leads a pair to their table, and later gives their result"
    with scenarios, test_tabs {
  play(() => {
    club = after_four_boards()
    ann = club.pair(1).open_tab("/")
    expect ann.is_visible("In play, with 4 pairs") and not ann.has_text(css("main"), "%")
    ann.click("Go to my table")
    expect ann.is_visible("Confirm board 4")
    club.end_play()
    ann.visit("/")
    expect ann.is_visible("Won by Bo & Bea with 83.33%") and ann.is_visible("You: 2nd=, 50.00%")
  })
}

test "on a phone, the list of games shows each line whole" with scenarios, test_tabs {
  set_time_limit(2m)
  play(() => {
    club = after_four_boards()
    club.end_play()
    ann = club.pair(1).open_tab("/")
    for width in [320, 390] {
      ann.resize(width, 700)
      expect ann.has_text(css(".games"), "4 pairs")
      expect not ann.overflows_horizontally(css("html, .games small"))
    }
  })
}

test "games whose dates have passed can be played, and are listed latest first"
    with scenarios, test_tabs {
  play(() => {
    director = signed_in("admin")
    for days in 1..=11 {
      date = monday_pairs().date.plus_days(-days) else panic("it's a date")
      club = new_game(director, Details { title: "{days}", date })
      club.add_guests(4)
      club.start(small_howell)
      club.end_play()
    }

    tab = director.open_tab("/")
    expect tab.texts(css(".games a")).join(" ") == "1 2 3 4 5 6 7 8 9 10"
    tab.click("Earlier games")
    expect tab.texts(css(".games a")) == ["11"]
  })
}
