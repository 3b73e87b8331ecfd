// Which round "My table" and the seating show.
import test_tabs { BrowserTab, css }
import server/scenarios
import ./main { play }
import ./ten_pairs { TenPairs, ten_in_play }

with scenarios, test_tabs

fn round_on_show(tab: BrowserTab) -> Int? {
  [label] = tab.texts(css("[role=tab][aria-selected=true]")) else return none
  (try label.strip_prefix("Round ")).to_int()
}

fn my_table(room: TenPairs, pair: Int) -> BrowserTab { room.open(room.pair(pair), "play") }

fn opens_at(room: TenPairs, pair: Int) -> Int? {
  tab = my_table(room, pair)
  round = round_on_show(tab)
  tab.close()
  round
}

fn seat(tab: BrowserTab) -> List<Text> { tab.texts(css(".banner h2, .banner h2 + p")) }

test "an award on a later board sends nobody to a later round" {
  play(() => {
    room = ten_in_play()
    for table in 1..=5 { room.club.rule(room.pair(table), 9, :award(:fifty_fifty)) }
    for pair in 1..=10 { expect opens_at(room, pair) == 1 }
    expect seat(my_table(room, 8)) == ["Table 3, East–West", "against pair 3, Cy & Cas"]
    room.agree(1, 1, 420)
    expect opens_at(room, 1) == 1
    room.agree(2, 1, 420)
    expect opens_at(room, 1) == 2
    expect seat(my_table(room, 1)) == ["Table 1, North–South", "against pair 10, Jo & Pat"]
  })
}

test "a round whose boards are all awarded is over" {
  play(() => {
    room = ten_in_play()
    for board in [1, 2] { room.club.rule(room.pair(1), board, :award(:fifty_fifty)) }
    expect opens_at(room, 1) == 2
  })
}

test "an entry in a later round moves only the pair who made it, and only until it's disputed" {
  play(() => {
    room = ten_in_play()
    room.club.enter(room.pair(1), 7, 420)
    hal = my_table(room, 8)
    expect round_on_show(hal) == 1 and hal.is_visible("Table 3, East–West")
    expect hal.has_text(css(".alert"), "A result in round 4 needs your answer.")
    expect opens_at(room, 1) == 4
    hal.click("Go to round 4")
    hal.click("Dispute board 7")
    expect opens_at(room, 1) == 1 and opens_at(room, 8) == 1
  })
}

test "a pair has reached a round once they enter a result in it, or one counts" {
  play(() => {
    room = ten_in_play()
    room.agree(1, 1, 420)
    room.club.enter(room.pair(1), 3, 420)
    expect opens_at(room, 1) == 2 and opens_at(room, 10) == 1
    room.club.confirm(room.pair(10), 3)
    expect opens_at(room, 10) == 2
    room.club.rule(room.pair(1), 4, :points(-50))
    expect opens_at(room, 1) == 3 and opens_at(room, 10) == 3
  })
}
