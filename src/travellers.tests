import test_tabs { css }
import server/scenarios { TestClient, becomes_true }
import ../share/movement { Plan }
import ./evening { Evening, in_play, signed_up }
import ./helpers/accounts { joined }
import ./helpers/scores { four_spades }
import ./helpers/screens { table_rows }
import ./main { play }
import ./pairs
import ./ten_pairs { ten_in_play }

with scenarios

test "a pair sees a board's other results once their own is confirmed" with test_tabs {
  play(() => {
    club = in_play()
    club.agree(1, club.bo, club.cy, 450)
    club.enter(club.ann, 1, 420)
    ann = club.ann.open_tab("/games/{club.id}/boards/1")
    expect ann.has_text(css("main"), "once yours is confirmed")
      and not ann.has_text(css("main"), "450")

    club.confirm(club.di, 1)
    expect becomes_true(15s, () => ann.has_text(css("main"), "The maximum here is 2."))
    expect table_rows(ann)
      == ["|Another pair|Another pair|–|+450|2|0", "1|4 Di & Dot|1 Ann & Al|–|+420|0|2"]
    expect ann.texts(css(".board-chip.settled")) == ["1"]
    ann.click("My table")
    expect ann.is_visible("2 of 2 matchpoints so far")
  })
}

test "an unconfirmed result isn't compared, and only its table and the director see it"
    with test_tabs {
  play(() => {
    club = in_play()
    club.agree(1, club.ann, club.di, -50)
    club.enter(club.bo, 1, 450)
    query = Server.travellers.of_board(club.id, 1)
    expect (club.ann.send(query).lines else []).map(line => line.score) == [some(:points(-50))]
    expect joined("Kim").send(query).lines is none
    expect table_rows(club.director.open_tab("/games/{club.id}/boards/1")) == [
      "2|2 Bo & Bea|3 Cy & Cas|– Unconfirmed|+450|||Settle",
      "1|4 Di & Dot|1 Ann & Al|–|−50|||Correct",
    ]
  })
}

test "tables with the same result each have a line, though only the pair's own is named"
    with test_tabs {
  play(() => {
    room = ten_in_play()
    for table in [1, 2, 4] { room.agree(2, table, 420) }
    expect table_rows(room.open(room.pair(1), "boards/2")) == [
      "1|1 Ann & Al|6 Flo & Pat|–|+420|2|2",
      "|Another pair|Another pair|–|+420|2|2",
      "|Another pair|Another pair|–|+420|2|2",
    ]
  })
}

test "the page has a row for each table's result, however many are the same" with test_tabs {
  set_time_limit(2m)
  results: List<(Score, Text)> = [
    (:points(420), "+420"), (:points(0), "0"), (:award(:fifty_fifty), "50%"),
  ]
  (common, rest, tables) = (each(results), each(results), each(2, 4))
  play(() => {
    room = ten_in_play()
    made = List.filled(tables, common) + List.filled(5 - tables, rest)
    for at, result in made { room.club.rule(room.pair(at + 1), 1, result.0) }
    figures = room.open(room.pair(1), "boards/1").texts(css("td strong"))
    expect figures.sorted() == made.map(result => result.1).sorted()
  })
}

// Board 1 is played by Ann in round 1, Cy in round 2 and Bo in round 3.
fn three_tables() -> Evening {
  club = signed_up()
  for name in ["Ed", "Flo"] {
    club.director.send(Server.pairs.add(club.id, :guest(name), :guest("Gil")))
  }

  club.director.send(club.starting(Plan { movement: :mitchell, rounds: 3, boards_per_round: 1 }))
  club
}

test "a pair's line comes first in a tie, whether the other table played before them or after" {
  play(() => {
    club = three_tables()
    club.rule(club.cy, 1, :points(420))
    club.rule(each(copy club.ann, copy club.bo), 1, :points(420))
    lines = club.cy.send(Server.travellers.of_board(club.id, 1)).lines else []
    expect lines.map(line => line.source is not none) == [true, false]
  })
}

test "during play, a pair's traveller is the same if the other tables swap their results" {
  scores: List<Score?> = [
    :points(420),
    four_spades,
    :points(-50),
    :award(:sixty_forty),
    :award(:forty_sixty),
    none,
  ]
  (seat, own) = (each(0..3), each(scores[..4]))
  play(() => {
    club = three_tables()
    var others: List<TestClient> = [copy club.ann, copy club.cy, copy club.bo]
    viewer = others.remove(seat)
    club.rule(viewer, 1, own)
    for at, first in scores {
      for second in scores[..at] {
        shown = [(first, second), (second, first)].map(((one, other)) => {
          club.rule(others[0], 1, one)
          club.rule(others[1], 1, other)
          viewer.send(Server.travellers.of_board(club.id, 1))
        })

        expect shown[0].lines is not none and shown[0] == shown[1]
      }
    }
  })
}
