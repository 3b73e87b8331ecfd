import calls { Seen }
import tasks
import test_tabs { css }
import server/scenarios { becomes_true }
import ../share/movement { Plan }
import ./evening { Evening, in_play, signed_up }
import ./helpers/screens { table_rows }
import ./main { play }
import ./pairs
import ./results
import ./stages

with scenarios

//   Board   Ann   Bo   Cy   Di
//   1       2     2    0    0
//   2       1     1    1    1
//   3       0     2    2    0
//
// Board 4 has one result that counts, and one that's unconfirmed.
pub fn after_four_boards() -> Evening {
  club = in_play()
  club.agree(1, club.di, club.ann, 420)
  club.agree(1, club.bo, club.cy, 450)
  club.agree(2, club.di, club.ann, -100)
  club.agree(2, club.bo, club.cy, -100)
  club.agree(3, club.di, club.bo, -620)
  club.agree(3, club.cy, club.ann, -170)
  club.agree(4, club.di, club.bo, 110)
  club.enter(club.cy, 4, 50)
  club
}

test "the standings appear when play ends, and follow a later correction" with test_tabs {
  play(() => {
    club = after_four_boards()
    address = "/games/{club.id}/standings"
    (ann, desk) = (club.ann.open_tab(address), club.director.open_tab(address))
    expect ann.is_visible("The standings stay hidden until play ends.")
    expect desk.is_visible("The standings stay hidden until play ends.")
    desk.click("End play")
    expect desk.has_text(css("dialog"), "5 results are missing or unconfirmed")
    desk.click("End play now")

    expect becomes_true(15s, () => ann.is_visible("Winners, with 83.33%"))
    expect table_rows(ann) == [
      "1st|2 Bo & Bea|4|5 of 6|83.33%",
      "2nd=|1 Ann & Al|3|3 of 6|50.00%",
      "2nd=|3 Cy & Cas|3|3 of 6|50.00%",
      "4th|4 Di & Dot|4|1 of 6|16.67%",
    ]
    expect ann.has_text(css("main"), "leave out 1 result that")
      and ann.has_text(css("main"), "4 results are missing.")

    club.rule(club.cy, 4, :points(50))
    expect becomes_true(15s, () => ann.is_visible("Joint winners, with 62.50%"))
    expect ann.texts(css(".banner h2")) == ["Ann & Al", "Bo & Bea"]
    expect not ann.has_text(css("main"), "may change")
  })
}

test "pairs who missed a board are ranked by the points that were available to them"
    with test_tabs {
  play(() => {
    club = signed_up()
    for name in ["Ed", "Flo"] {
      club.director.send(Server.pairs.add(club.id, :guest(name), :guest("Gil")))
    }

    club.director.send(club.starting(Plan { movement: :mitchell, rounds: 3, boards_per_round: 1 }))

    // Ann, Bo and Cy meet pairs 4, 6 and 5 on board 1. Ann and Bo meet 6 and 5 on board 2.
    club.rule(club.ann, 1, :points(100))
    club.rule(club.bo, 1, :points(200))
    club.rule(club.cy, 1, :points(300))
    club.rule(club.ann, 2, :points(0))
    club.rule(club.bo, 2, :points(90))
    club.rule(club.cy, 2, none)
    club.director.send(Server.stages.end_play(club.id))
    expect table_rows(club.ann.open_tab("/games/{club.id}/standings")) == [
      "1st=|3 Cy & Cas|1st N–S|1|4 of 4|100.00%",
      "1st=|4 Di & Dot|1st E–W|1|4 of 4|100.00%",
      "3rd=|2 Bo & Bea|2nd N–S|2|4 of 6|66.67%",
      "3rd=|6 Flo & Gil|2nd E–W|2|4 of 6|66.67%",
      "5th=|1 Ann & Al|3rd N–S|2|0 of 6|0.00%",
      "5th=|5 Ed & Gil|3rd E–W|2|0 of 6|0.00%",
    ]
  })
}

test "only a director ends play, and then pairs can't act and it can't restart" {
  play(() => {
    club = in_play()
    club.enter(club.ann, 1, 420)
    expect club.ann.send(Server.stages.end_play(club.id)) fails e and e.kind is :forbidden
    club.director.send(Server.stages.end_play(club.id))
    expect club.confirm(club.di, 1) fails e and e.message.contains("Play has ended")
    expect club.enter(club.di, 2, 50) fails e and e.message.contains("Play has ended")
    expect club.director.send(Server.stages.return_to_sign_up(club.id)) fails e
      and e.message.contains("Play has ended")
    expect club.ann.send(Server.standings.of_game(club.id)) is some(shown)
      and shown.rows.all(row => row.place is none)
  })
}

test "a confirmation that races the end of play counts only if it was accepted" {
  play(() => {
    club = in_play()
    club.enter(club.ann, 1, 420)
    confirming = Server.results.confirm(club.id, Seen.of(club.entry(club.di, 1)))
    simulate(only: [], () => {
      replies = tasks.map_index(2, i => {
        if i == 0 {
          club.di.post_call(confirming)
        } else {
          club.director.post_call(Server.stages.end_play(club.id))
        }
      })

      expect club.ann.send(Server.standings.of_game(club.id))?.counts.settled
        == Int(replies[0].status() == 200)
    })
  })
}
