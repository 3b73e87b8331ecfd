import tasks
import server/scenarios { anonymous, kill, start }
import ../share/entry { Seats }
import ./helpers/accounts { id_of, invited, joined }
import ./helpers/evening { Evening, in_play, signed_up, small_howell }
import ./main { play }
import ./pairs
import ./stages

with scenarios

test "one pair enters a result, and only their opponents can confirm it" {
  play(() => {
    club = in_play()
    expect club.confirm(pair: 4, board: 1) fails e
      and e.message == "Nobody has entered this result yet."
    club.enter(pair: 1, board: 1, :points(420))
    expect club.confirm(pair: 1, board: 1) fails e
      and e.message.contains("your opponents have to check")

    confirming = club.confirming(pair: 4, board: 1)
    for outsider in [club.pair(2), copy club.director, joined("mal")] {
      expect outsider.send(confirming) fails e
        and e.message.contains("Only the pairs at that table")
      expect outsider.send(club.entering(pair: 4, board: 2, :points(50))) fails e
        and e.kind is :forbidden
    }

    expect anonymous().send(confirming) fails e and e.kind is :signed_out

    club.pair(4).send(confirming)
    kill()
    start([])
    listed = club.overview().pairs
    seats = Seats { north_south: listed[3].id, east_west: listed[0].id }
    expect club.entry(pair: 1, board: 1)
      == Entry { board: 1, table: 1, seats, status: :confirmed, score: :points(420) }
    expect club.enter(pair: 1, board: 1, :points(50)) fails e
      and e.message.contains("already settled")
    expect club.dispute(pair: 4, board: 1) fails e and e.message.contains("already settled")
    expect club.director.send(Server.stages.return_to_sign_up(club.id)) fails e
      and e.message.contains("too late")
  })
}

test "an entry that has changed isn't confirmed from a screen that's out of date" {
  play(() => {
    club = in_play()
    club.enter(pair: 1, board: 1, :points(420))
    as_it_was = club.confirming(pair: 4, board: 1)
    club.enter(pair: 1, board: 1, :points(-1100))
    expect club.pair(4).send(as_it_was) fails e and e.message.contains("has just changed")
  })
}

test "a pair replaces their opponents' entry only after disputing it" {
  play(() => {
    club = in_play()
    club.enter(pair: 1, board: 1, :points(420))
    expect club.enter(pair: 4, board: 1, :points(450)) fails e
      and e.message.contains("dispute it first")
    club.dispute(pair: 4, board: 1)
    expect club.confirm(pair: 1, board: 1) fails e and e.kind is :forbidden
    club.enter(pair: 4, board: 1, :points(450))
    expect club.confirm(pair: 4, board: 1) fails e and e.kind is :forbidden
    club.confirm(pair: 1, board: 1)
    expect club.entry(pair: 4, board: 1).score == :points(450)
  })
}

test "if both pairs enter a result at once, one is kept and the other pair is told" {
  play(() => {
    club = in_play()
    players = [club.pair(1), club.pair(4)]
    entries = [
      club.entering(pair: 1, board: 1, :points(420)),
      club.entering(pair: 4, board: 1, :points(450)),
    ]
    simulate(only: [], () => {
      replies = tasks.map_index(2, i => players[i].post_call(entries[i]))
      expect replies.count(reply => reply.contains("has just changed")) == 1
      expect club.entry(pair: 1, board: 1).score
        == :points(if replies[0].status() == 200 { 420 } else { 450 })
    })
  })
}

test "a confirmation that's sent again succeeds, even if the server crashed or its disk failed" {
  play(() => {
    club = in_play()
    club.enter(pair: 1, board: 1, :points(420))
    confirming = club.confirming(pair: 4, board: 1)
    same_call = club.pair(4).with_header("idempotency-key", "first-confirmation")
    _ = simulate(() => same_call.post_call(confirming))
    same_call.send(confirming)
    expect club.entry(pair: 1, board: 1).status == :confirmed
  })
}

test "either partner acts for a pair, but neither confirms the other's entry" {
  play(() => {
    (club, (dot, dot_id)) = (signed_up(), invited("dot"))
    (di, di_id) = (club.pair(4), id_of(club.director, "Di"))
    di.send(Server.pairs.remove(club.id, club.overview().pairs[3].id))
    di.send(Server.pairs.add(club.id, :member(di_id), :member(dot_id)))
    club.start(small_howell)
    var with_dot = copy club
    with_dot.players[4] = dot

    club.enter(pair: 4, board: 1, :points(420))
    expect with_dot.confirm(pair: 4, board: 1) fails e
      and e.message.contains("your opponents have to check")
    with_dot.agree(pair: 1, board: 2, :points(90))
    expect club.entry(pair: 4, board: 2).status == :confirmed
  })
}

test "after any reseating, a result from an old screen is saved only if it's for the same pairs" {
  (from, to) = (each(0..4), each(none, some(0), some(1), some(3)))
  if to == from { return }
  is_a_ruling = each(false, true)
  play(() => {
    club = in_play()
    (sender, call) = if is_a_ruling {
      (copy club.director, club.ruling(pair: 1, board: 1, :points(420)))
    } else {
      (club.pair(1), club.entering(pair: 1, board: 1, :points(420)))
    }

    seated = first_table(club)
    club.reseat(from, to)
    reply = sender.post_call(call)
    expect (reply.status() == 200) == (first_table(club) == seated)
  })
}

// The names of the North–South pair and the East–West pair who begin at table 1.
fn first_table(club: Evening) -> List<Text> {
  shown = club.overview()
  [shown.schedule[0].north_south, shown.schedule[0].east_west].map(
    number => copy shown.pairs[number - 1].names
  )
}
