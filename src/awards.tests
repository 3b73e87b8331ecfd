// A director awards a share of the maximum on a spoiled board.
import test_tabs { css }
import server/scenarios
import ./helpers/accounts { invited }
import ./helpers/evening { ten_in_play }
import ./helpers/screens { table_rows }
import ./main { play }
import ./travellers
import ../share/score { Score }

with scenarios, test_tabs

test "an award gives its pairs a share of the maximum, and the others a point each" {
  play(() => {
    club = ten_in_play()
    for at, points in [450, 420, 420, -50] { club.agree(pair: at + 1, board: 1, :points(points)) }
    desk = club.open(club.director, "boards/1")
    desk.click("Enter table 5")
    desk.click("Award")
    expect desk.texts(css("dialog .choices button")) == ["60%/40%", "50%/50%", "40%/60%"]
    desk.click("Save result")
    expect desk.is_visible("Choose a split.")
    desk.click("60%/40%")
    desk.click("Save result")
    expect table_rows(desk) == [
      "1|1 Ann & Al|6 Flo & Pat|–|+450|7|1|Correct",
      "3|3 Cy & Cas|10 Jo & Pat|–|+420|4|4|Correct",
      "2|2 Bo & Bea|8 Hal & Pat|–|+420|4|4|Correct",
      "4|4 Di & Dot|7 Gil & Pat|–|−50|1|7|Correct",
      "5|5 Ed & Pat|9 Ivy & Pat|Award 60%/40% By director|60%|4.8|3.2|Correct",
    ]
    expect desk.has_text(css("main"), "counts as a tie for the other pairs. The maximum here is 8.")
    expect club.open(club.director, "room").texts(css("dd")) == ["5", "0", "0", "45"]

    desk.click("Correct table 5")
    expect desk.texts(css("dialog [aria-pressed=true]")) == ["Award", "60%/40%"]
    desk.click("Not played")
    desk.click("Save result")
    expect club.matchpoints(1) == ["1: 6 v 0", "3: 3 v 3", "2: 3 v 3", "4: 0 v 6", "5:  v "]
    expect desk.has_text(css("main"), "1 for a tie. The maximum here is 6.")
  })
}

test "a pair's table and scorecard show the split, and their own share of it" {
  play(() => {
    club = ten_in_play()
    club.play_first_board()
    expect table_rows(club.open(club.pair(5), "scorecards/5"))
      .has("1|N–S|9 Ivy & Pat|Award 60%/40% By director|60%|4.8 of 8")
    expect table_rows(club.open(club.pair(9), "scorecards/9"))
      .has("1|E–W|5 Ed & Pat|Award 60%/40% By director|40%|3.2 of 8")

    ivy = club.open(club.pair(9), "play")
    ivy.click("Round 2")
    expect ivy.texts(css("#board-1 :is(p, .points, small)"))
      == ["Award 60%/40%", "40%", "3.2 of 8 matchpoints so far"]
  })
}

test "a traveller lists awards straight after the scores, with the highest North–South share first" {
  play(() => {
    club = ten_in_play()
    club.rule(pair: 1, board: 1, none)
    club.rule(pair: 2, board: 1, :award(:forty_sixty))
    club.rule(pair: 3, board: 1, :award(:fifty_fifty))
    club.rule(pair: 4, board: 1, :award(:sixty_forty))
    club.agree(pair: 5, board: 1, :points(-7600))
    expect club.matchpoints(1) == ["5: 3 v 3", "4: 3.6 v 2.4", "3: 3 v 3", "2: 2.4 v 3.6", "1:  v "]
  })
}

test "an award opens the deal to its pairs, and is recorded, hidden and cleared as a score is" {
  play(() => {
    club = ten_in_play()
    club.agree(pair: 5, board: 1, :points(420))
    desk = club.open(club.director, "boards/1")
    desk.click("Correct table 5")
    desk.click("Award")
    desk.click("60%/40%")
    desk.type("Reason (optional)", "Saw the wrong hand")
    desk.click("Save result")

    awarded = "Table 5: N–S +420 → 60%/40%. Saw the wrong hand"
    for pair in [5, 9] {
      expect table_rows(club.open(club.pair(pair), "boards/1"))
        == ["5|5 Ed & Pat|9 Ivy & Pat|Award 60%/40% By director|60%||"]
      expect club.records(club.pair(pair), board: 1) == [awarded]
    }

    expect club.open(club.pair(1), "boards/1").has_text(css("main"), "once yours is confirmed")
    club.agree(pair: 1, board: 1, :points(420))
    expect table_rows(club.open(club.pair(1), "boards/1")) == [
      "1|1 Ann & Al|6 Flo & Pat|–|+420|1|1",
      "|Another pair|Another pair|Award 60%/40%|60%|1.2|0.8",
    ]
    expect club.records(club.pair(1), board: 1).is_empty()

    desk.click("Correct table 5")
    desk.click("Clear")
    desk.click("Clear result")
    expect club.records(club.director, board: 1) == [awarded, "Table 5: 60%/40% → cleared"]
    for pair in [5, 9] {
      expect club.pair(pair).send(Server.travellers.of_board(club.id, 1)).lines is none
    }

    club.agree(pair: 5, board: 1, :points(450))
    expect club.matchpoints(1) == ["5: 2 v 0", "1: 0 v 2", "4:  v ", "3:  v ", "2:  v "]
  })
}

test "a pair can't give an award, or enter a score over one" {
  play(() => {
    (club, award) = (ten_in_play(), Score.award(:sixty_forty))
    expect club.pair(1).send(club.ruling(pair: 1, board: 1, award)) fails e
      and e.message == "Only a director can correct a result."
    expect club.enter(pair: 1, board: 1, award) fails e
      and e.message == "A pair can't enter an award. Call the director."
    expect club.entry(pair: 1, board: 1).status is none and club.records_at(table: 1).is_empty()

    club.rule(pair: 1, board: 1, award)
    expect club.enter(pair: 1, board: 1, :points(420)) fails e
      and e.message.contains("already settled")
    expect club.entry(pair: 1, board: 1).score == award and club.records_at(table: 1).size == 1
  })
}

test "there are no other splits" {
  play(() => {
    club = ten_in_play()
    valid = club.director.new_call(club.ruling(pair: 1, board: 1, :award(:sixty_forty)))
    for split in [`"sixty_sixty"`, `"seventy_thirty"`, "[60,60]", "70"] {
      body = valid.body.replace(`"sixty_forty"`, split)
      expect scenarios.Call { ..valid, body }.send().status() == 400
    }

    expect club.records_at(table: 1).is_empty()
    expect valid.send().status() == 200
  })
}

test "a screen that shows a split which has since changed can't correct or clear it" {
  play(() => {
    (club, (kim, _)) = (ten_in_play(), invited("kim", :director))
    club.rule(pair: 1, board: 1, :award(:sixty_forty))
    desk = club.open(kim, "boards/1")
    desk.click("Correct table 1")
    club.rule(pair: 1, board: 1, :award(:fifty_fifty))
    for (choice, button) in [("40%/60%", "Save result"), ("Clear", "Clear result")] {
      desk.click(choice)
      desk.click(button)
      expect desk.is_visible("This result has just changed. Please look at it again.")
    }

    expect club.entry(pair: 1, board: 1).score == :award(:fifty_fifty)
      and club.records_at(table: 1).size == 2
  })
}

test "a director who is playing gives an award only once their own result counts, or after play" {
  is_awarded = each(false, true)
  play(() => {
    club = ten_in_play()
    club.set_role(pair: 1, :director)
    club.enter(pair: 1, board: 1, :points(420))
    awardings = [1, 2].map(pair => club.ruling(pair, board: 1, :award(:sixty_forty)))
    for awarding in awardings {
      expect club.pair(1).send(awarding) fails e and e.message.contains("You're playing")
    }

    expect club.records_at(table: 1).is_empty() and club.records_at(table: 2).is_empty()

    // An award from another director counts as her result.
    if is_awarded { club.rule(pair: 1, board: 1, :award(:fifty_fifty)) } else { club.end_play() }

    club.pair(1).send(awardings[1])
    expect club.entry(pair: 2, board: 1).score == :award(:sixty_forty)
  })
}
