import server/scenarios
import ./evening { in_play, signed_up, small_howell }
import ./games
import ./main { play }
import ./pairs

with scenarios

test "only a director starts play, with a plan that suits the pairs that they saw" {
  play(() => {
    club = signed_up()
    for_four = club.starting(small_howell)
    expect club.ann.send(for_four) fails e and e.kind is :forbidden
    expect club.director.send(club.starting(Plan { ..small_howell, movement: :mitchell })) fails e
      and e.message == "A Mitchell doesn't suit 4 pairs."
    club.director.send(Server.pairs.add(club.id, :guest("Ed"), :guest("Eve")))
    expect club.director.send(for_four) fails e
      and e.message.contains("The pairs have just changed.")
    club.director.send(club.starting(small_howell))
    expect club.director.send(club.starting(small_howell)) fails e
      and e.message == "Play has already started."
  })
}

test "a game in play keeps its pairs and can't be deleted, unless it goes back to sign-up" {
  play(() => {
    club = in_play()
    leaving =
      Server.pairs.remove(club.id, club.ann.send(Server.games.overview(club.id)).pairs[0].id)
    expect club.ann.send(leaving) fails e
      and e.message == "Play has started, so the pairs can't change."
    expect club.director.send(Server.games.delete(club.id)) fails e
      and e.message == "A game can't be deleted once play has started."
    expect club.ann.send(Server.stages.return_to_sign_up(club.id)) fails e and e.kind is :forbidden

    club.director.send(Server.stages.return_to_sign_up(club.id))
    club.ann.send(leaving)
    club.director.send(Server.games.delete(club.id))
    expect club.ann.send(Server.games.overview(club.id)) fails e and e.kind is :not_found
  })
}
