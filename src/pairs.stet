// Signing pairs up for a game.
import calls
import unicode
import server/backend { Staff, Tx, User }
import ../share/movement { max_pairs }
import ./access
import ./account
import ./account { UserName }
import ./game { Game, Pair, Player }
import ./state { database, State }

// `join_order` tells apart the members who share a name, and is none for the others.
pub data Member { key id: Text, name: Text, join_order: Int?, is_me: Bool, has_pair: Bool }

pub type Entrant = member(id: Text) | guest(name: UserName)

// The club's members, from whom a pair can be made.
export query members(user: User, game_id: Text) -> List<Member> {
  saved = access.game(database.state(), game_id)
  everyone = database.members()
    .list().items
    .filter(member => not member.disabled)
    .map(member => (copy member.id, account.name_of(database.state(), member.id)))
    .sorted_by(((_, name)) => unicode.name_key(name))
  keys = everyone.map(((_, name)) => unicode.name_key(name))
  List.filled_by(everyone.size, at => {
    (id, name) = everyone[at]
    Member {
      id,
      name,
      join_order: place_among_equals(keys, at),
      is_me: id == user.id,
      has_pair: saved.pair_of(id) is not none,
    }
  })
}

// Counts from 1. It's none if no other key is the same.
fn place_among_equals(sorted_keys: [Text], at: Size) -> Int? {
  earlier = at - sorted_keys.partition_point(other => other < sorted_keys[at])
  if earlier > 0 or sorted_keys.get(at + 1) == sorted_keys[at] { earlier + 1 } else { none }
}

export mutation add(
  user: User,
  edit db: State,
  edit tx: Tx,
  game_id: Text,
  first: Entrant,
  second: Entrant,
) {
  var saved = game_in_sign_up(db, game_id)
  pair = Pair {
    id: tx.new_id(),
    first: new_player(db, tx, saved, first),
    second: new_player(db, tx, saved, second),
  }

  access.check_may_change_pair(user, pair)
  if first is :member(_) and first == second {
    fail calls.invalid("A pair takes two different people.")
  }

  if saved.pairs.size >= max_pairs {
    fail calls.invalid("This game is full, with {max_pairs} pairs.")
  }

  saved.pairs.push(pair)
  db.games.put(game_id, saved)
}

export mutation remove(user: User, edit db: State, game_id: Text, pair_id: Text) {
  var saved = game_in_sign_up(db, game_id)
  at = saved.pairs.find_where(pair => pair.id == pair_id) else return
  access.check_may_change_pair(user, saved.pairs[at])
  _ = saved.pairs.remove(at)
  db.games.put(game_id, saved)
}

// A pair's number decides where they sit, so this is how a director gives them a seat that doesn't
// move. With no `before_id`, they go last.
export mutation move(_: Staff, edit db: State, game_id: Text, pair_id: Text, before_id: Text?) {
  // The pair lands just where the director put them, or the move is refused.
  claim if succeeds {
    db.games.row(game_id) is some(after) and any at, pair in after.pairs {
      pair.id == pair_id and after.pairs.get(at + 1)?.id == before_id
    }
  }

  var saved = game_in_sign_up(db, game_id)
  from = saved.pairs.find_where(pair => pair.id == pair_id)
    else fail calls.invalid("That pair has withdrawn.")
  moved = saved.pairs.remove(from)
  to = if before_id is none {
    saved.pairs.size
  } else {
    saved.pairs.find_where(pair => pair.id == before_id)
      else fail calls.invalid("The pairs have just changed. Please move them again.")
  }

  saved.pairs.insert(to, moved)
  db.games.put(game_id, saved)
}

fn game_in_sign_up(db: State, game_id: Str) -> Game {
  saved = access.game(db, game_id)
  if saved.stage is not :signing_up {
    fail calls.invalid("Play has started, so the pairs can't change.")
  }

  saved
}

fn new_player(db: State, tx: Tx, saved: Game, entrant: Entrant) -> Player {
  match entrant {
    :guest(name) => Player { name: unicode.trim(name) }
    :member(id) => {
      name = db.names.get(id) else fail calls.invalid("That player isn't a member of the club.")
      if tx.members.get(id)?.disabled != false {
        fail calls.invalid("That player has left the club.")
      }

      if saved.pair_of(id) is not none { fail calls.invalid("{name} is already in a pair.") }
      Player { name, member_id: id }
    }
  }
}
