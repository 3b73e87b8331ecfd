import test_tabs { css }
import server/scenarios { becomes_true }
import ./helpers/accounts { joined }
import ./helpers/evening { in_play, ten_in_play, three_tables }
import ./helpers/scores { four_spades }
import ./helpers/screens { table_rows }
import ./main { play }

with scenarios

test "a pair sees a board's other results once their own is confirmed" with test_tabs {
  play(() => {
    club = in_play()
    club.agree(pair: 2, board: 1, :points(450))
    club.enter(pair: 1, board: 1, :points(420))
    ann = club.open(club.pair(1), "boards/1")
    expect ann.has_text(css("main"), "once yours is confirmed")
      and not ann.has_text(css("main"), "450")

    club.confirm(pair: 4, board: 1)
    expect becomes_true(15s, () => ann.has_text(css("main"), "The maximum here is 2."))
    expect table_rows(ann)
      == ["|Another pair|Another pair|–|+450|2|0", "1|4 Di & Dot|1 Ann & Al|–|+420|0|2"]
    expect ann.texts(css(".board-chip.settled")) == ["1"]
    ann.click("My table")
    expect ann.is_visible("2 of 2 matchpoints so far")
  })
}

test "an unconfirmed result isn't compared, and only its table and the director see it"
    with test_tabs {
  play(() => {
    club = in_play()
    club.agree(pair: 1, board: 1, :points(-50))
    club.enter(pair: 2, board: 1, :points(450))
    query = Server.travellers.of_board(club.id, 1)
    expect (club.pair(1).send(query).lines else []).map(line => line.score) == [some(:points(-50))]
    expect joined("Kim").send(query).lines is none
    expect table_rows(club.open(club.director, "boards/1")) == [
      "2|2 Bo & Bea|3 Cy & Cas|– Unconfirmed|+450|||Settle",
      "1|4 Di & Dot|1 Ann & Al|–|−50|||Correct",
    ]
  })
}

test "tables with the same result each have a line, though only the pair's own is named"
    with test_tabs {
  play(() => {
    club = ten_in_play()
    for table in [1, 2, 4] { club.agree(pair: table, board: 2, :points(420)) }
    expect table_rows(club.open(club.pair(1), "boards/2")) == [
      "1|1 Ann & Al|6 Flo & Pat|–|+420|2|2",
      "|Another pair|Another pair|–|+420|2|2",
      "|Another pair|Another pair|–|+420|2|2",
    ]
  })
}

test "the page has a row for each table's result, however many are the same" with test_tabs {
  set_time_limit(2m)
  results: List<(Score, Text)> = [
    (:points(420), "+420"), (:points(0), "0"), (:award(:fifty_fifty), "50%"),
  ]
  (common, rest, tables) = (each(results), each(results), each(2, 4))
  play(() => {
    club = ten_in_play()
    made = List.filled(tables, common) + List.filled(5 - tables, rest)
    for at, result in made { club.rule(pair: at + 1, board: 1, result.0) }
    figures = club.open(club.pair(1), "boards/1").texts(css("td strong"))
    expect figures.sorted() == made.map(result => result.1).sorted()
  })
}

test "a pair's line comes first in a tie, whether the other table played before them or after" {
  play(() => {
    club = three_tables()
    club.rule(pair: 3, board: 1, :points(420))
    club.rule(pair: each(1, 2), board: 1, :points(420))
    lines = club.pair(3).send(Server.travellers.of_board(club.id, 1)).lines else []
    expect lines.map(line => line.source is not none) == [true, false]
  })
}

test "during play, a pair's traveller is the same if the other tables swap their results" {
  scores: List<Score?> = [
    :points(420),
    four_spades,
    :points(-50),
    :award(:sixty_forty),
    :award(:forty_sixty),
    none,
  ]
  (seat, own) = (each(0..3), each(scores[..4]))
  play(() => {
    club = three_tables()
    var others: List<Int> = [1, 3, 2]
    pair = others.remove(seat)
    club.rule(pair, board: 1, own)
    for at, first in scores {
      for second in scores[..at] {
        shown = [(first, second), (second, first)].map(((one, other)) => {
          club.rule(pair: others[0], board: 1, one)
          club.rule(pair: others[1], board: 1, other)
          club.pair(pair).send(Server.travellers.of_board(club.id, 1))
        })

        expect shown[0].lines is not none and shown[0] == shown[1]
      }
    }
  })
}
