// A name that can't fit wraps, on every screen that shows names.
import calls { Edit }
import test_tabs { BrowserTab, css }
import server/scenarios { TestClient }
import ./account { UserName, joined, signed_in }
import ./evening { Evening }
import ./games { monday_pairs }
import ./main { play }
import ./pairs { sign_up }
import ./stages
import ./ten_pairs { TenPairs, five_rounds }

with scenarios, test_tabs

const address = "margaret.thompson@example.com"

fn longest() -> Text { "Wolfeschlegelsteinhausenb".repeat(4) }

fn rename(member: TestClient, name: Str) {
  old_name = member.send(Server.account.my_name())
  _ = member.send(Server.account.rename(Edit.of(old_name, UserName(name))))
}

// A game in sign-up, where both players in pair N are called `names[N - 1]`.
fn signed_up_as(names: [Text]) -> TenPairs {
  director = signed_in("admin")
  id = director.send(Server.games.create(monday_pairs()))
  var players = List<TestClient>()
  for at, name in names {
    player = joined("player{at + 1}")
    rename(player, name)
    sign_up(player, id, name)
    players.push(player)
  }

  club = Evening { id, director, ann: players[0], bo: players[1], cy: players[2], di: players[3] }
  TenPairs { club, players }
}

// Ten names, which are short apart from those of these pairs.
fn short_except(long: [(Int, Str)]) -> List<Text> {
  List.filled_by(10, at => Text(long.first_where(it => it.0 == at + 1)?.1 else "Ann"))
}

fn start(room: TenPairs) { room.club.director.send(room.club.starting(five_rounds)) }

fn end(room: TenPairs) {
  room.club.director.send(Server.stages.end_play(room.club.id))
}

fn on_phone(room: TenPairs, viewer: TestClient, screen: Str) -> BrowserTab {
  tab = room.open(viewer, screen)
  tab.resize(360, 740)
  tab
}

fn scrolls_sideways(tab: BrowserTab) -> Bool {
  tab.overflows_horizontally(css("html, .scoresheet"))
}

test "with an address and 100 letters for names, a phone needs no sideways scroll" {
  set_time_limit(2m)
  play(() => {
    room = signed_up_as(short_except([(1, address), (6, longest())]))
    start(room)
    room.play_first_board()
    for screen in ["seating", "room", "boards/1"] {
      expect not scrolls_sideways(on_phone(room, room.club.director, screen))
    }

    for pair in [1, 6] {
      expect not scrolls_sideways(on_phone(room, room.pair(pair), "scorecards/{pair}"))
    }

    end(room)
    standings = on_phone(room, room.pair(2), "standings")
    expect not scrolls_sideways(standings)
    percentages = standings.bounding_boxes(css(".with-bar strong"))
    expect percentages.size == 10 and percentages.all(box => box.x + box.width <= 360.0)
  })
}
