import test_tabs { css }
import server/scenarios
import ./helpers/evening { in_play }
import ./main { play }

test "the director sees how far each table has got, and goes to a dispute"
    with scenarios, test_tabs {
  play(() => {
    club = in_play()
    club.agree(pair: 1, board: 1, :points(420))
    club.rule(pair: 1, board: 2, :points(50))
    club.rule(pair: 2, board: 1, none)
    for board in [2, 3, 4] { club.enter(pair: 2, board, :points(100)) }
    club.dispute(pair: 3, board: 2)
    expect club.pair(1).send(Server.progress.of_game(club.id)) fails e and e.kind is :forbidden

    desk = club.open(club.director, "room")
    expect desk.texts(css("dt")) == ["Settled", "Unconfirmed", "Disputed", "No result"]
    expect desk.texts(css("dd")) == ["3", "2", "1", "6"]
    expect desk.texts(css(".settled")) == ["1", "2"]
      and desk.texts(css(".unconfirmed")) == ["3", "4"]
    expect desk.is_visible("Board 1 at table 2, unplayed")
    desk.click("Table 2 disputes board 2")
    desk.click("Settle table 2")
    desk.click("Save result")
    desk.click("Room")
    expect desk.texts(css("dd")) == ["4", "2", "0", "6"]
  })
}
