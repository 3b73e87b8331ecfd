// Who is playing in a game.
import icons { Icon }
import extra/sortable { Sortable }
import ../../src/games { ListedPair, Overview }
import ../../src/pairs
import ./game_frame { GameFrame }
import ./pair_forms { AddPairForm, SignUpForm }

view PairsScreen(id: Text) at "/games/{id}" in GameFrame {
  live overview = await Server.games.overview(id)
  live members = await Server.pairs.members(id)

  if @overview.stage is :playing and @overview.my_pair is not none {
    <p class="alert success row">
      "Play has started." <a class="end" href="/games/{id}/play">"Go to my table"</a>
    </p>
  }
  <div class="columns">
    <div class="wide stack">
      <h2>{@overview.pairs.size.with_noun("pair", "pairs")}</h2>
      <PairList overview={@overview}/>
    </div>
    if @overview.stage is :signing_up { <SignUpPanel overview={@overview} members={@members}/> }
  </div>
}

view SignUpPanel(overview: Overview, members: List<pairs.Member>) {
  <div class="stack sign-up">
    if overview.my_pair is not none {
      <p class="alert success">"You're signed up. You'll see where to sit when play starts."</p>
    } else if not overview.is_director and members.first_where(member => member.is_me) is some(me) {
      <SignUpForm game_id={overview.id} me={me} members={members}/>
    }
    if overview.is_director { <AddPairForm game_id={overview.id} members={members}/> }
  </div>
}

view PairList(overview: Overview) {
  // A pair that's dropped stays in its new place while that's being saved.
  var moving: sortable.Move<Text>? = none
  live shown =
    in_order(overview.pairs, if Server.pairs.move.pending.is_empty() { none } else { @moving })

  if overview.pairs.is_empty() {
    <p class="empty">"Nobody has signed up yet."</p>
  } else if overview.is_director and overview.stage is :signing_up {
    <Sortable
      class="pairs"
      items={@shown}
      id={pair => pair.id}
      name={pair => pair.names}
      label="Pairs"
      on.move={
        @moving = value
        Server.pairs.move(overview.id, value.id, value.before)
      }
    >
      view row(pair) { <PairRow game_id={overview.id} pair={pair}/> }
    </Sortable>
    <p class="muted">
      "Drag to renumber. In a Mitchell the first half keep their seats, and in a Howell with full tables the last pair does."
    </p>
  } else {
    <ul class="list pairs">
      for pair in overview.pairs { <li><PairRow game_id={overview.id} pair={pair}/></li> }
    </ul>
  }
}

fn in_order(listed: [ListedPair], move: sortable.Move<Text>?) -> List<ListedPair> {
  var ordered: List<ListedPair> = copy listed
  if move is some(pending) { pending.apply(edit ordered, pair => pair.id) }
  ordered
}

view PairRow(game_id: Text, pair: ListedPair) {
  <div class="pair-row">
    <span class="names">{pair.names}</span>
    if not pair.has_account { <span class="badge">"Guests"</span> }
    if pair.may_remove {
      <button
        class="ghost small end"
        aria-label="Withdraw {pair.names}"
        on.click={await Server.pairs.remove(game_id, pair.id)}
      >
        <Icon name={icons.x}/><span class="wide-only">"Withdraw"</span>
      </button>
    }
  </div>
}
