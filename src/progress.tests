import test_tabs { css }
import server/scenarios
import ./evening { in_play }
import ./main { play }

test "the director sees how far each table has got, and goes to a dispute"
    with scenarios, test_tabs {
  play(() => {
    club = in_play()
    club.agree(1, club.ann, club.di, 420)
    club.rule(club.ann, 2, :points(50))
    club.rule(club.bo, 1, none)
    for board in [2, 3, 4] { club.enter(club.bo, board, 100) }
    club.dispute(club.cy, 2)
    expect club.ann.send(Server.progress.of_game(club.id)) fails e and e.kind is :forbidden

    desk = club.director.open_tab("/games/{club.id}/room")
    expect desk.texts(css("dt")) == ["Settled", "Unconfirmed", "Disputed", "No result"]
    expect desk.texts(css("dd")) == ["3", "2", "1", "6"]
    expect desk.texts(css(".settled")) == ["1", "2"]
      and desk.texts(css(".unconfirmed")) == ["3", "4"]
    expect desk.is_visible("Board 1 at table 2, unplayed")
    desk.click("Table 2 disputes board 2")
    desk.click("Settle table 2")
    desk.click("Save result")
    desk.click("Room")
    expect desk.texts(css("dd")) == ["4", "2", "0", "6"]
  })
}
