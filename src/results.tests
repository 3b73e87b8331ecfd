import tasks
import server/scenarios { anonymous, kill, start }
import ../share/entry { Seats }
import ./evening { Evening, in_play, signed_up, small_howell }
import ./helpers/accounts { id_of, invited, joined }
import ./main { play }
import ./games
import ./pairs
import ./rulings
import ./stages

with scenarios

test "one pair enters a result, and only their opponents can confirm it" {
  play(() => {
    club = in_play()
    expect club.confirm(club.di, 1) fails e and e.message == "Nobody has entered this result yet."
    club.enter(club.ann, 1, 420)
    expect club.confirm(club.ann, 1) fails e and e.message.contains("your opponents have to check")

    confirming = Server.results.confirm(club.id, Seen.of(club.entry(club.di, 1)))
    for outsider in [copy club.bo, copy club.director, joined("mal")] {
      expect outsider.send(confirming) fails e
        and e.message.contains("Only the pairs at that table")
      expect outsider.send(club.entering(club.di, 2, 50)) fails e and e.kind is :forbidden
    }

    expect anonymous().send(confirming) fails e and e.kind is :signed_out

    club.di.send(confirming)
    kill()
    start([])
    listed = club.ann.send(Server.games.overview(club.id)).pairs
    seats = Seats { north_south: listed[3].id, east_west: listed[0].id }
    expect club.entry(club.ann, 1)
      == Entry { board: 1, table: 1, seats, status: :confirmed, score: :points(420) }
    expect club.enter(club.ann, 1, 50) fails e and e.message.contains("already settled")
    expect club.dispute(club.di, 1) fails e and e.message.contains("already settled")
    expect club.director.send(Server.stages.return_to_sign_up(club.id)) fails e
      and e.message.contains("too late")
  })
}

test "an entry that has changed isn't confirmed from a screen that's out of date" {
  play(() => {
    club = in_play()
    club.enter(club.ann, 1, 420)
    as_it_was = Seen.of(club.entry(club.di, 1))
    club.enter(club.ann, 1, -1100)
    expect club.di.send(Server.results.confirm(club.id, as_it_was)) fails e
      and e.message.contains("has just changed")
  })
}

test "a pair replaces their opponents' entry only after disputing it" {
  play(() => {
    club = in_play()
    club.enter(club.ann, 1, 420)
    expect club.enter(club.di, 1, 450) fails e and e.message.contains("dispute it first")
    club.dispute(club.di, 1)
    expect club.confirm(club.ann, 1) fails e and e.kind is :forbidden
    club.enter(club.di, 1, 450)
    expect club.confirm(club.di, 1) fails e and e.kind is :forbidden
    club.confirm(club.ann, 1)
    expect club.entry(club.di, 1).score == :points(450)
  })
}

test "if both pairs enter a result at once, one is kept and the other pair is told" {
  play(() => {
    club = in_play()
    players = [copy club.ann, copy club.di]
    entries = [club.entering(club.ann, 1, 420), club.entering(club.di, 1, 450)]
    simulate(only: [], () => {
      replies = tasks.map_index(2, i => players[i].post_call(entries[i]))
      expect replies.count(reply => reply.contains("has just changed")) == 1
      expect club.entry(club.ann, 1).score
        == :points(if replies[0].status() == 200 { 420 } else { 450 })
    })
  })
}

test "a confirmation that's sent again succeeds, even if the server crashed or its disk failed" {
  play(() => {
    club = in_play()
    club.enter(club.ann, 1, 420)
    confirming = Server.results.confirm(club.id, Seen.of(club.entry(club.di, 1)))
    same_call = club.di.with_header("idempotency-key", "first-confirmation")
    _ = simulate(() => same_call.post_call(confirming))
    same_call.send(confirming)
    expect club.entry(club.ann, 1).status == :confirmed
  })
}

test "either partner acts for a pair, but neither confirms the other's entry" {
  play(() => {
    (club, (dot, dot_id)) = (signed_up(), invited("dot"))
    club.di.send(
      Server.pairs.remove(club.id, club.di.send(Server.games.overview(club.id)).pairs[3].id)
    )
    club.di.send(Server.pairs.add(club.id, :member(id_of(club.director, "Di")), :member(dot_id)))
    club.director.send(club.starting(small_howell))

    club.enter(club.di, 1, 420)
    expect club.confirm(dot, 1) fails e and e.message.contains("your opponents have to check")
    club.agree(2, club.ann, dot, 90)
    expect club.entry(club.di, 2).status == :confirmed
  })
}

test "after any reseating, a result from an old screen is saved only if it's for the same pairs" {
  (from, to) = (each(0..4), each(none, some(0), some(1), some(3)))
  if to == from { return }
  is_a_ruling = each(false, true)
  play(() => {
    club = in_play()
    (seen, seated) = (Seen.of(club.entry(club.ann, 1)), first_table(club))
    club.reseat(from, to)
    reply = if is_a_ruling {
      club.director.post_call(Server.rulings.set_result(club.id, seen, :points(420), ""))
    } else {
      club.ann.post_call(Server.results.enter(club.id, seen, :points(420)))
    }

    expect (reply.status() == 200) == (first_table(club) == seated)
  })
}

// The names of the North–South pair and the East–West pair who begin at table 1.
fn first_table(club: Evening) -> List<Text> {
  shown = club.director.send(Server.games.overview(club.id))
  [shown.schedule[0].north_south, shown.schedule[0].east_west].map(
    number => copy shown.pairs[number - 1].names
  )
}
