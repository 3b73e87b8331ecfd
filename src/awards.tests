// A director awards a share of the maximum on a spoiled board.
import test_tabs { css }
import server/scenarios
import ./main { play }
import ./ten_pairs { ten_in_play }
import ./travellers { table_rows }

with scenarios, test_tabs

test "an award gives its pairs a share of the maximum, and the others a point each" {
  play(() => {
    room = ten_in_play()
    for at, points in [450, 420, 420, -50] { room.agree(1, at + 1, points) }
    desk = room.open(room.club.director, "boards/1")
    desk.click("Enter table 5")
    desk.click("Award")
    expect desk.texts(css("dialog .choices button")) == ["60%/40%", "50%/50%", "40%/60%"]
    desk.click("Save result")
    expect desk.is_visible("Choose a split.")
    desk.click("60%/40%")
    desk.click("Save result")
    expect table_rows(desk) == [
      "1|1 Ann & Al|6 Flo & Pat|–|+450|7|1|Correct",
      "3|3 Cy & Cas|10 Jo & Pat|–|+420|4|4|Correct",
      "2|2 Bo & Bea|8 Hal & Pat|–|+420|4|4|Correct",
      "4|4 Di & Dot|7 Gil & Pat|–|−50|1|7|Correct",
      "5|5 Ed & Pat|9 Ivy & Pat|Award 60%/40% By director|60%|4.8|3.2|Correct",
    ]
    expect desk.has_text(css("main"), "counts as a tie for the other pairs. The maximum here is 8.")
    expect room.open(room.club.director, "room").texts(css("dd")) == ["5", "0", "0", "45"]

    desk.click("Correct table 5")
    expect desk.texts(css("dialog [aria-pressed=true]")) == ["Award", "60%/40%"]
    desk.click("Not played")
    desk.click("Save result")
    expect room.matchpoints(1) == ["1: 6 v 0", "3: 3 v 3", "2: 3 v 3", "4: 0 v 6", "5:  v "]
    expect desk.has_text(css("main"), "1 for a tie. The maximum here is 6.")
  })
}

test "a pair's table and scorecard show the split, and their own share of it" {
  play(() => {
    room = ten_in_play()
    room.play_first_board()
    expect table_rows(room.open(room.pair(5), "scorecards/5"))
      .has("1|N–S|9 Ivy & Pat|Award 60%/40% By director|60%|4.8 of 8")
    expect table_rows(room.open(room.pair(9), "scorecards/9"))
      .has("1|E–W|5 Ed & Pat|Award 60%/40% By director|40%|3.2 of 8")

    ivy = room.open(room.pair(9), "play")
    ivy.click("Round 2")
    expect ivy.texts(css("#board-1 :is(p, .points, small)"))
      == ["Award 60%/40%", "40%", "3.2 of 8 matchpoints so far"]
  })
}
