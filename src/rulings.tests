import test_tabs { css }
import server/scenarios
import ./evening { in_play }
import ./main { play }
import ./people { id_of }
import ./travellers { table_rows }

with scenarios

test "the director corrects a confirmed result, and the pair can see why" with test_tabs {
  play(() => {
    club = in_play()
    club.agree(1, club.bo, club.cy, 450)
    club.agree(1, club.ann, club.di, 420)
    desk = club.director.open_tab("/games/{club.id}/boards/1")
    desk.click("Correct table 2")
    desk.click("East–West won")
    desk.type("Reason (optional)", "Wrong way round")
    desk.click("Save result")
    expect table_rows(desk) == [
      "1|4 Di & Dot|1 Ann & Al|–|+420|2|0|Correct",
      "2|2 Bo & Bea|3 Cy & Cas|– By director|−450|0|2|Correct",
    ]

    bo = club.bo.open_tab("/games/{club.id}/boards/1")
    expect bo.texts(css(".rulings p")) == ["Table 2: N–S +450 → N–S −450. Wrong way round"]
    expect not bo.is_visible("Correct table 2")
    desk.click("Correct table 1")
    desk.click("They didn't play this board")
    desk.click("Save result")
    expect club.entry(club.ann, 1).status == :not_played
  })
}

test "only a director corrects a result, and only one that they've seen" {
  play(() => {
    club = in_play()
    blank = club.entry(club.ann, 1)
    ruling = Server.rulings.set_result(club.id, Seen.of(blank), :points(50), "")
    expect club.ann.send(ruling) fails e and e.kind is :forbidden
    club.agree(1, club.ann, club.di, 420)
    expect club.director.send(ruling) fails e and e.message.contains("has just changed")
    expect club.director.send(
      Server.rulings.set_result(club.id, Seen.of(Entry { ..blank, table: 3 }), none, "")
    ) fails e and e.message == "Table 3 doesn't play board 1 in this game."
  })
}

test "a pair can't enter or look at a board that's marked as not played" {
  play(() => {
    club = in_play()
    club.rule(club.ann, 1, none)
    expect club.enter(club.ann, 1, 420) fails e and e.message.contains("already settled")
    expect club.ann.send(Server.travellers.of_board(club.id, 1)).lines is none
  })
}

test "a director who is playing waits for their own result to be confirmed" {
  play(() => {
    club = in_play()
    club.director.send(Server.people.set_role(id_of(club.director, "Ann"), :director))
    club.agree(1, club.bo, club.cy, 450)
    club.enter(club.ann, 1, 420)
    for player in [copy club.ann, copy club.bo] {
      ruling = Server.rulings.set_result(club.id, Seen.of(club.entry(player, 1)), :points(420), "")
      expect club.ann.send(ruling) fails e and e.message.contains("You're playing")
    }

    expect club.ann.send(Server.travellers.of_board(club.id, 1)).lines is none

    club.confirm(club.di, 1)
    club.ann.send(
      Server.rulings.set_result(club.id, Seen.of(club.entry(club.bo, 1)), :points(480), "")
    )
    expect club.entry(club.bo, 1).score == :points(480)
  })
}
