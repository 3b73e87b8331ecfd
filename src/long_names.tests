// A name that can't fit wraps, on every screen that shows names.
import calls { Edit }
import test_tabs { BrowserTab, css }
import server/scenarios { TestClient }
import ./account { UserName }
import ./helpers/accounts { joined, signed_in }
import ./helpers/evening { Evening, five_rounds, new_game, ten_in_play }
import ./main { play }

with scenarios, test_tabs

const address = "margaret.thompson@example.com"

fn longest() -> Text { "Wolfeschlegelsteinhausenb".repeat(4) }

fn rename(member: TestClient, name: Str) {
  old_name = member.send(Server.account.my_name())
  _ = member.send(Server.account.rename(Edit.of(old_name, UserName(name))))
}

// A game in sign-up, where both players in pair N are called `names[N - 1]`.
fn signed_up_as(names: [Text]) -> Evening {
  var club = new_game(signed_in("admin"))
  for at, name in names {
    player = joined("player{at + 1}")
    rename(player, name)
    club.sign_up(pair: at + 1, player, name)
  }

  club
}

// Ten names, which are short apart from those of these pairs.
fn short_except(long: [(Int, Str)]) -> List<Text> {
  List.filled_by(10, at => Text(long.first_where(it => it.0 == at + 1)?.1 else "Ann"))
}

fn on_phone(club: Evening, viewer: TestClient, screen: Str) -> BrowserTab {
  tab = club.open(viewer, screen)
  tab.resize(360, 740)
  tab
}

fn scrolls_sideways(tab: BrowserTab) -> Bool {
  tab.overflows_horizontally(css("html, .scoresheet"))
}

test "with an address and 100 letters for names, a phone needs no sideways scroll" {
  set_time_limit(2m)
  play(() => {
    club = signed_up_as(short_except([(1, address), (6, longest())]))
    club.start(five_rounds)
    club.play_first_board()
    for screen in ["seating", "room", "boards/1"] {
      expect not scrolls_sideways(on_phone(club, club.director, screen))
    }

    for pair in [1, 6] {
      expect not scrolls_sideways(on_phone(club, club.pair(pair), "scorecards/{pair}"))
    }

    club.end_play()
    standings = on_phone(club, club.pair(2), "standings")
    expect not scrolls_sideways(standings)
    percentages = standings.bounding_boxes(css(".with-bar strong"))
    expect percentages.size == 10 and percentages.all(box => box.x + box.width <= 360.0)
  })
}

const name_holders =
  "html, header, main, dialog, .scoresheet, td, .pair, li, p, h2, small, form, [role=listbox]"

// Nothing on the screen spills out, is cut off or has to be scrolled to, on a phone or wider.
fn expect_all_to_fit(tab: BrowserTab, name: Str) {
  expect tab.has_text(css("body"), name)
  for width in [360, 641, 769, 1056, 1920] {
    tab.resize(width, 740)
    expect not tab.overflows_horizontally(css(name_holders))

    // The top bar has to grow with the name in it.
    if tab.is_visible(css(".my-name")) {
      expect tab.bounding_box(css(".my-name")).height
        <= tab.bounding_box(css(".shell > header")).height
    }
  }
}

test "every screen that shows names has room for the longest" {
  set_time_limit(3m)
  name: Text = each("W".repeat(100), "{address} {address} {address}")
  play(() => {
    var club = signed_up_as(List.filled(9, name))
    member = club.pair(1)
    rename(club.director, name)
    rename(joined("free"), name)
    club.sign_up(pair: 10, copy club.director, name)
    desk = club.director.open_tab("/people")
    expect_all_to_fit(desk, name)
    expect_all_to_fit(club.open(member), name)
    desk.visit("/games/{club.id}")
    desk.type("Player", name)
    expect_all_to_fit(desk, name)
    desk.press("escape")
    desk.click("Add pair")
    expect desk.has_text(css("form"), "More than one member is called")
    expect_all_to_fit(desk, name)
    desk.click("Start play")
    expect_all_to_fit(desk, name)

    // That leaves nine pairs, so one sits out.
    club.withdraw_last()
    club.start(five_rounds)
    club.agree(pair: 1, board: 1, :points(420))
    club.rule(pair: 2, board: 1, :award(:sixty_forty))
    club.enter(pair: 4, board: 1, :points(-7600))
    rename(club.director, "Z{name[1..]}")
    tab = member.open_tab("/")
    for screen in ["play", "seating", "scorecards/1", "boards/1"] {
      tab.visit("/games/{club.id}/{screen}")
      expect_all_to_fit(tab, name)
    }

    desk.visit("/games/{club.id}/boards/1")
    expect_all_to_fit(desk, name)
    desk.click("Correct table 1")
    expect_all_to_fit(desk, name)

    club.end_play()
    for path in ["/", "/games/{club.id}/standings", "/games/{club.id}/boards/1"] {
      tab.visit(path)
      expect_all_to_fit(tab, name)
    }
  })
}

// How many lines a pair's names take, when both are called `name`.
fn lines_of(tab: BrowserTab, name: Str) -> F64 {
  names = css("td .pair-names", text: "{name} & {name}")
  one_line =
    tab.bounding_boxes(css("td .pair-names")).map(box => box.height).min() else panic("no pairs")
  (tab.bounding_boxes(names)[0].height / one_line).round()
}

test "a word that fits isn't split, whatever is in the other rows and columns" {
  set_time_limit(3m)
  (word, other, width) = each(
    ("Featherstonehaugh", "Al B. de la Rue", 360),
    ("Thompson", "W".repeat(100), 360),
    ("Thompson", "W".repeat(100), 770),
    ("Featherstonehaugh", "W".repeat(100), 1100),
  )
  play(() => {
    club = signed_up_as(short_except([(1, word), (6, other)]))
    club.start(five_rounds)
    club.play_first_board()
    club.end_play()
    tab = club.open(club.pair(6), "seating")
    tab.resize(width, 740)
    for screen in ["seating", "standings", "boards/1", "scorecards/6"] {
      tab.visit("/games/{club.id}/{screen}")
      expect not scrolls_sideways(tab)

      // A phone's traveller and scorecard have no names in their rows.
      if width == 360 and screen.contains("/") { continue }

      // Each word and the "&" may have a line. If the words were split, there would be four.
      expect lines_of(tab, word) <= 3.0
    }
  })
}

test "a phone's seating has just the pairs' names, and its traveller just their numbers" {
  set_time_limit(2m)
  play(() => {
    club = ten_in_play()
    club.rule(pair: 1, board: 1, :points(420))
    for (screen, shown) in [("seating", "Ann & Al|Flo & Pat"), ("boards/1", "1|6")] {
      tab = on_phone(club, club.pair(1), screen)
      expect first_two_pairs(tab) == shown
      tab.resize(1100, 740)
      expect first_two_pairs(tab) == "1|Ann & Al|6|Flo & Pat"
    }
  })
}

// The numbers and names that show in the first row.
fn first_two_pairs(tab: BrowserTab) -> Text {
  tab.texts(css("tbody tr:first-child :is(.pair-number, .pair-names)")).join("|")
}
