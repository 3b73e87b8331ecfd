import calls { Edit }
import tasks
import test_tabs { css }
import server/scenarios { wait }
import ./helpers/accounts { invited }
import ./helpers/evening { in_play, ten_in_play }
import ./helpers/screens { table_rows }
import ./main { play }
import ./travellers

with scenarios

test "the director corrects a confirmed result, and the pair can see why" with test_tabs {
  play(() => {
    club = in_play()
    club.agree(pair: 2, board: 1, :points(450))
    club.agree(pair: 1, board: 1, :points(420))
    desk = club.open(club.director, "boards/1")
    desk.click("Correct table 2")
    desk.click("East–West won")
    desk.type("Reason (optional)", "Wrong way round")
    desk.click("Save result")
    expect table_rows(desk) == [
      "1|4 Di & Dot|1 Ann & Al|–|+420|2|0|Correct",
      "2|2 Bo & Bea|3 Cy & Cas|– By director|−450|0|2|Correct",
    ]

    bo = club.open(club.pair(2), "boards/1")
    expect bo.texts(css(".rulings p")) == ["Table 2: N–S +450 → N–S −450. Wrong way round"]
    expect not bo.is_visible("Correct table 2")
    desk.click("Correct table 1")
    desk.click("Not played")
    desk.click("Save result")
    expect club.entry(pair: 1, board: 1).status == :not_played
  })
}

test "the dialog has one choice, which starts at what's saved, and only that is sent"
    with test_tabs {
  play(() => {
    club = in_play()
    club.rule(pair: 1, board: 1, none)
    desk = club.open(club.director, "boards/1")
    chosen = css("dialog .segmented [aria-pressed=true]")
    desk.click("Enter table 2")
    expect desk.texts(css("dialog .segmented button")) == ["Score", "Award", "Not played"]
    expect desk.texts(chosen) == ["Score"]
    desk.click("Cancel")

    desk.click("Correct table 1")
    expect desk.texts(css("dialog .segmented button")) == ["Score", "Award", "Not played", "Clear"]
    expect desk.texts(chosen) == ["Not played"] and desk.count(css("[type=checkbox]")) == 0
    desk.click("Clear")
    desk.click("Score")
    desk.click("Passed out")
    expect desk.texts(chosen) == ["Score"]
    desk.click("Save result")
    expect club.entry(pair: 1, board: 1).score == :points(0)
  })
}

test "each record says who changed what and when, in order, even past the ninth" {
  play(() => {
    (club, (kim, _)) = (in_play(), invited("kim", :director))
    club.enter(pair: 1, board: 1, :points(420))
    club.rule(pair: 1, board: 1, none)
    wait(1h)
    kim.send(club.ruling(pair: 1, board: 1, :points(0), "Late play"))
    for tens in 1..=9 { club.rule(pair: 1, board: 1, :points(10 * tens)) }
    club.rule(pair: 2, board: 1, :points(-50))

    records = club.records_at(table: 1)
    expect records[..3].map(it => (copy it.director, it.before, it.after, copy it.reason)) == [
      ("Admin", :score(:points(420)), :not_played, ""),
      ("kim", :not_played, :score(:points(0)), "Late play"),
      ("Admin", :score(:points(0)), :score(:points(10)), ""),
    ]
    expect 1h <= records[1].at - records[0].at < 61m
    expect records.size == 11
    for tens in 1..=9 {
      expect records[tens + 1].before == :score(:points(10 * (tens - 1)))
      expect records[tens + 1].after == :score(:points(10 * tens))
    }

    expect club.records_at(table: 2).map(it => (it.before, it.after))
      == [(:no_result, :score(:points(-50)))]
  })
}

test "if two directors correct a result at once, only the one that's kept is recorded" {
  play(() => {
    (club, (kim, _)) = (in_play(), invited("kim", :director))
    club.agree(pair: 1, board: 1, :points(420))
    (directors, scores) = ([copy club.director, kim], [Score.points(450), Score.points(-50)])
    sent = scores.map(score => club.ruling(pair: 1, board: 1, score))
    simulate(only: [], () => {
      replies = tasks.map_index(2, i => directors[i].post_call(sent[i]))
      expect replies.count(reply => reply.contains("has just changed")) == 1
      kept = if replies[0].status() == 200 { 0 } else { 1 }
      expect club.entry(pair: 1, board: 1).score == scores[kept]
      expect club.records_at(table: 1) is [only]
        and only.director == ["Admin", "kim"][kept]
        and only.before == :score(:points(420))
        and only.after == :score(scores[kept])
    })
  })
}

test "only a director corrects a result, and only one that they've seen" {
  play(() => {
    club = in_play()
    blank = club.entry(pair: 1, board: 1)
    ruling = club.ruling(pair: 1, board: 1, :points(50))
    expect club.pair(1).send(ruling) fails e and e.kind is :forbidden
    club.agree(pair: 1, board: 1, :points(420))
    expect club.director.send(ruling) fails e and e.message.contains("has just changed")
    expect club.director.send(
      Server.rulings.set_result(club.id, Seen.of(Entry { ..blank, table: 3 }), none, "")
    ) fails e and e.message == "Table 3 doesn't play board 1 in this game."
  })
}

test "a pair can't enter or look at a board that's marked as not played" {
  play(() => {
    club = in_play()
    club.rule(pair: 1, board: 1, none)
    expect club.enter(pair: 1, board: 1, :points(420)) fails e
      and e.message.contains("already settled")
    expect club.pair(1).send(Server.travellers.of_board(club.id, 1)).lines is none
  })
}

test "a change to a board that's marked as not played is recorded as starting from that"
    with test_tabs {
  play(() => {
    club = in_play()
    changes: List<Score?> = [none, none, :points(90), none]
    for new_score in changes { club.rule(pair: 1, board: 1, new_score) }
    expect club.records(club.director, board: 1) == [
      "Table 1: no result → not played",
      "Table 1: not played → not played",
      "Table 1: not played → N–S +90",
      "Table 1: N–S +90 → not played",
    ]
  })
}

test "a director who is playing waits for their own result to be confirmed" {
  play(() => {
    club = in_play()
    club.set_role(pair: 1, :director)
    club.agree(pair: 2, board: 1, :points(450))
    club.enter(pair: 1, board: 1, :points(420))
    for pair in [1, 2] {
      ruling = club.ruling(pair, board: 1, :points(420))
      expect club.pair(1).send(ruling) fails e and e.message.contains("You're playing")
    }

    expect club.pair(1).send(Server.travellers.of_board(club.id, 1)).lines is none

    club.confirm(pair: 4, board: 1)
    club.pair(1).send(club.ruling(pair: 2, board: 1, :points(480)))
    expect club.entry(pair: 2, board: 1).score == :points(480)
  })
}

test "the record of a settled dispute doesn't show the club the entry that never counted"
    with test_tabs {
  play(() => {
    club = in_play()
    club.enter(pair: 1, board: 1, :points(7600))
    club.dispute(pair: 4, board: 1)
    club.rule(pair: 1, board: 1, :points(420))
    club.rule(pair: 1, board: 1, :points(450))
    club.end_play()

    later = "Table 1: N–S +420 → N–S +450"
    expect club.records(club.pair(2), board: 1) == ["Table 1: an earlier entry → N–S +420", later]
    for insider in [club.pair(1), club.pair(4), copy club.director] {
      expect club.records(insider, board: 1) == ["Table 1: N–S +7600 → N–S +420", later]
    }
  })
}

test "the record words each kind of change, and hides only an entry that never counted"
    with test_tabs {
  play(() => {
    club = ten_in_play()
    club.enter(pair: 1, board: 1, :points(420))
    desk = club.open(club.director, "boards/1")
    changes: List<(List<Text>, Text)> = [
      (["Settle table 1", "Not played", "Save result"], "saved"),
      (["Correct table 1", "Clear", "Clear result"], "cleared"),
      (["Enter table 1", "Award", "60%/40%", "Save result"], "saved"),
      (["Correct table 1", "Score", "Passed out", "Save result"], "saved"),
    ]
    for (buttons, done) in changes {
      for button in buttons { desk.click(button) }
      expect desk.is_visible("Board 1 at table 1 is {done}.")
      wait(1m)  // so that the notice has gone before the next
    }

    club.end_play()
    later: List<Text> = [
      "Table 1: not played → cleared",
      "Table 1: no result → 60%/40%",
      "Table 1: 60%/40% → N–S 0",
    ]
    for (pair, first) in [(6, "N–S +420"), (2, "an earlier entry")] {
      records = club.records(club.pair(pair), board: 1)
      expect records[0] == "Table 1: {first} → not played" and records[1..] == later
    }
  })
}

test "a reason can have 200 letters, and no more" with test_tabs {
  play(() => {
    (club, reason) = (ten_in_play(), "x".repeat(200))
    desk = club.open(club.director, "boards/1")
    desk.click("Enter table 1")
    desk.type("Reason (optional)", "{reason}x")

    // With a mistake in both the score and the reason, the score's is pointed out first.
    desk.click("Save result")
    expect desk.has_text(css("dialog"), "Choose a level, a suit and a declarer.")

    desk.click("Not played")
    desk.click("Save result")
    expect desk.has_text(css("dialog"), "Keep the reason to 200 characters.")
    expect club.entry(pair: 1, board: 1).status is none and club.records_at(table: 1).is_empty()

    desk.type("Reason (optional)", reason)
    desk.click("Save result")
    expect club.records(club.director, board: 1) == ["Table 1: no result → not played. {reason}"]
  })
}

test "a director can't put a correction down to someone else by borrowing their name"
    with test_tabs {
  play(() => {
    club = in_play()
    club.set_role(pair: 1, :director)
    club.agree(pair: 1, board: 1, :points(420))
    _ = club.pair(1).send(Server.account.rename(Edit.of("Ann", "Admin")))
    club.pair(1).send(club.ruling(pair: 1, board: 1, :points(-420)))
    _ = club.pair(1).send(Server.account.rename(Edit.of("Admin", "Ann")))
    club.rule(pair: 1, board: 1, :points(420))

    expect club.open(club.pair(4), "boards/1").texts(css(".rulings small"))
      == ["Ann (then called Admin), Mar 1, 2027, 9:00 AM", "Admin, Mar 1, 2027, 9:00 AM"]
  })
}

test "a result that a director began for two pairs isn't saved for the two who took their seats"
    with test_tabs {
  play(() => {
    (club, (kim, _)) = (in_play(), invited("kim", :director))
    desk = club.open(kim, "boards/1")
    desk.click("Enter table 1")
    desk.click("Passed out")
    club.reseat(0, none)
    wait(20s)
    expect desk.is_visible("Di & Dot (N–S) against Ann & Al")
    desk.click("Save result")
    expect club.entry(pair: 2, board: 1).status is none
    expect desk.is_visible("This result has just changed. Please look at it again.")
  })
}
