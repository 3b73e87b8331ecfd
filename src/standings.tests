import tasks
import test_tabs { css }
import server/scenarios { becomes_true }
import ./helpers/evening { after_four_boards, in_play, three_tables }
import ./helpers/screens { table_rows }
import ./main { play }
import ./stages

with scenarios

test "the standings appear when play ends, and follow a later correction" with test_tabs {
  play(() => {
    club = after_four_boards()
    (ann, desk) = (club.open(club.pair(1), "standings"), club.open(club.director, "standings"))
    expect ann.is_visible("The standings stay hidden until play ends.")
    expect desk.is_visible("The standings stay hidden until play ends.")
    desk.click("End play")
    expect desk.has_text(css("dialog"), "5 results are missing or unconfirmed")
    desk.click("End play now")

    expect becomes_true(15s, () => ann.is_visible("Winners, with 83.33%"))
    expect table_rows(ann) == [
      "1st|2 Bo & Bea|4|5 of 6|83.33%",
      "2nd=|1 Ann & Al|3|3 of 6|50.00%",
      "2nd=|3 Cy & Cas|3|3 of 6|50.00%",
      "4th|4 Di & Dot|4|1 of 6|16.67%",
    ]
    expect ann.has_text(css("main"), "leave out 1 result that")
      and ann.has_text(css("main"), "4 results are missing.")

    club.rule(pair: 3, board: 4, :points(50))
    expect becomes_true(15s, () => ann.is_visible("Joint winners, with 62.50%"))
    expect ann.texts(css(".banner h2")) == ["Ann & Al", "Bo & Bea"]
    expect not ann.has_text(css("main"), "may change")
  })
}

test "pairs who missed a board are ranked by the points that were available to them"
    with test_tabs {
  play(() => {
    club = three_tables()

    // Pairs 1 and 2 meet 6 and 5 on board 2.
    club.rule(pair: 1, board: 1, :points(100))
    club.rule(pair: 2, board: 1, :points(200))
    club.rule(pair: 3, board: 1, :points(300))
    club.rule(pair: 1, board: 2, :points(0))
    club.rule(pair: 2, board: 2, :points(90))
    club.rule(pair: 3, board: 2, none)
    club.end_play()
    expect table_rows(club.open(club.pair(1), "standings")) == [
      "1st=|3 Cy & Cas|1st N–S|1|4 of 4|100.00%",
      "1st=|4 Di & Dot|1st E–W|1|4 of 4|100.00%",
      "3rd=|2 Bo & Bea|2nd N–S|2|4 of 6|66.67%",
      "3rd=|6 Flo & Pat|2nd E–W|2|4 of 6|66.67%",
      "5th=|1 Ann & Al|3rd N–S|2|0 of 6|0.00%",
      "5th=|5 Ed & Pat|3rd E–W|2|0 of 6|0.00%",
    ]
  })
}

test "only a director ends play, and then pairs can't act and it can't restart" {
  play(() => {
    club = in_play()
    club.enter(pair: 1, board: 1, :points(420))
    expect club.pair(1).send(Server.stages.end_play(club.id)) fails e and e.kind is :forbidden
    club.end_play()
    expect club.confirm(pair: 4, board: 1) fails e and e.message.contains("Play has ended")
    expect club.enter(pair: 4, board: 2, :points(50)) fails e
      and e.message.contains("Play has ended")
    expect club.director.send(Server.stages.return_to_sign_up(club.id)) fails e
      and e.message.contains("Play has ended")
    expect club.pair(1).send(Server.standings.of_game(club.id)) is some(shown)
      and shown.rows.all(row => row.place is none)
  })
}

test "a confirmation that races the end of play counts only if it was accepted" {
  play(() => {
    club = in_play()
    club.enter(pair: 1, board: 1, :points(420))
    confirming = club.confirming(pair: 4, board: 1)
    simulate(only: [], () => {
      replies = tasks.map_index(2, i => {
        if i == 0 {
          club.pair(4).post_call(confirming)
        } else {
          club.director.post_call(Server.stages.end_play(club.id))
        }
      })

      expect club.pair(1).send(Server.standings.of_game(club.id))?.counts.settled
        == Int(replies[0].status() == 200)
    })
  })
}
