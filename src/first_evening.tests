// The example in README.md, step by step. If this has to change, so does that.
import test_tabs { css, open_tab }
import server/scenarios
import ./helpers/accounts { sign_in_by_form }
import ./helpers/screens { table_rows }
import ./main

test "one person scores an evening of guests, from an empty server to the standings"
    with scenarios, test_tabs {
  settings: [Str] = ["ADMIN_EMAIL=admin@example.com", "ADMIN_PASSWORD=try-this-password"]
  scenarios.run(main.main, settings: settings, () => {
    tab = open_tab("/")
    sign_in_by_form(tab, "admin", "try-this-password")
    tab.click("New game")
    tab.type("Title", "Monday Pairs")
    tab.click("Create game")
    for (player, partner) in [("Ann", "Al"), ("Bo", "Bea"), ("Cy", "Cas"), ("Di", "Dot")] {
      tab.type("Player", player)
      tab.type("Partner", partner)
      tab.click("Add pair")
    }

    tab.click("Start play")
    tab.type("Boards in each round", "1")
    tab.click("Seat the pairs")
    tab.click("Boards")
    for (board, table, north_south, east_west, winners, points) in [
      (1, 1, "Di & Dot", "Ann & Al", "North–South won", "420"),
      (1, 2, "Bo & Bea", "Cy & Cas", "North–South won", "450"),
      (2, 1, "Di & Dot", "Bo & Bea", "East–West won", "100"),
      (2, 2, "Cy & Cas", "Ann & Al", "East–West won", "100"),
      (3, 1, "Di & Dot", "Cy & Cas", "East–West won", "620"),
      (3, 2, "Ann & Al", "Bo & Bea", "East–West won", "170"),
    ] {
      tab.click(css(".board-chip", text: "{board}"))
      tab.click("Enter table {table}")
      expect tab.is_visible("{north_south} (N–S) against {east_west}")
      tab.click("Points")
      tab.click(winners)
      tab.type("How many points", points)
      tab.click("Save result")
    }

    tab.click("End play")
    tab.click("End play now")
    expect table_rows(tab) == [
      "1st|1 Ann & Al|3|5 of 6|83.33%",
      "2nd=|2 Bo & Bea|3|3 of 6|50.00%",
      "2nd=|3 Cy & Cas|3|3 of 6|50.00%",
      "4th|4 Di & Dot|3|1 of 6|16.67%",
    ]
  })
}
