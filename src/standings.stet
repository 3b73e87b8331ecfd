// The ranking of a game's pairs. It's worked out afresh each time, so it follows every correction.
import server/backend { User }
import ../share/board { Side }
import ../share/tally { Tally }
import ./access { Viewer }
import ./game { NamedPair }
import ./matchpoints
import ./progress { Counts }
import ./state { State }
import ./travellers

pub data Place { number: Int, is_shared: Bool }

// Pairs keep their direction in a Mitchell, and clubs like to know the best in each.
pub data Standing {
  pair: NamedPair,
  place: Place?,
  in_direction: (Side, Place)?,
  tally: Tally,
  boards: Int,
}

pub data Standings { rows: List<Standing>, counts: Counts }

export query of_game(user: User, db: State, game_id: Text) -> Standings? {
  viewer = access.viewer(db, user, game_id)
  Standings { rows: try ranked(db, viewer), counts: progress.so_far(db, viewer).counts }
}

// Gives the best first, or none until play has ended.
pub fn ranked(db: State, viewer: Viewer) -> List<Standing>? {
  claim (result is none) == (viewer.game.stage is not :ended)

  if not access.may_see_standings(viewer) { return none }
  played = viewer.game
  deals = played.boards().map(board => travellers.counted(db, viewer, board))
  numbers = List.filled_by(played.pairs.size, at => Int(at + 1))
  tallies = numbers.map(number => matchpoints.total(number, deals))
  rows = numbers.map(number => {
    (tally, direction) = (tallies[number - 1], played.direction_of(number))
    rivals = numbers.filter(it => played.direction_of(it) == direction).map(it => tallies[it - 1])
    Standing {
      pair: played.named_pair(number),
      place: place_among(tallies, tally),
      in_direction: if direction is some(side) {
        place_among(rivals, tally).map(place => (side, place))
      } else {
        none
      },
      tally,
      boards: matchpoints.deals_played(number, deals),
    }
  })

  rows.sorted_by(row => row.place?.number else Int.max_value())
}

fn place_among(field: [Tally], own: Tally) -> Place? {
  number = try matchpoints.place(own, field)
  Place { number, is_shared: field.count(other => matchpoints.place(other, field) == number) > 1 }
}
