// The first screen lists the club's games.
import icons { Icon }
import locale
import router
import widgets/dialog
import ../../src/account
import ../../src/games { ListedGame }
import ./layout { Field, Shell }
import ./wording { ordinal, percent }

view GamesScreen(before: Text? = none) at "/" in Shell {
  live calendar = await Server.games.list(before)
  live is_director = await Server.account.is_director()
  var is_creating = false

  <title>"Games"</title>
  <header>
    <h1>"Games"</h1>
    if @is_director {
      <button class="primary" on.click={@is_creating = true}>
        <Icon name={icons.plus}/>"New game"
      </button>
    }
  </header>
  if @is_creating { <NewGameDialog on.close={@is_creating = false}/> }
  if @calendar.current.is_empty() and @calendar.past.is_empty() {
    <div class="empty">
      <Icon name={icons.spade}/>
      <h2>"No games yet"</h2>
      <p>"Once a director has set one up, pairs can sign up for it here."</p>
    </div>
  }
  for game in @calendar.current if game.stage is :playing {
    <GameInPlay game={game} is_director={@is_director}/>
  }
  <GameList
    heading="Open for sign-up"
    games={@calendar.current.filter(it => it.stage is :signing_up)}
  />
  <GameList heading="Results" games={@calendar.past}/>
  <nav class="row">
    if before is not none { <a href="/">"Latest games"</a> }
    if @calendar.earlier is some(cursor) {
      <a href="/?before={cursor}" class="end">"Earlier games"</a>
    }
  </nav>
}

view GameInPlay(game: ListedGame, is_director: Bool) {
  <div class="felt banner">
    <div>
      <p>"In play, with {game.pair_count} pairs"</p>
      <h2>{game.details.title}</h2>
    </div>
    if game.my_pair is not none {
      <a class="button" href="/games/{game.id}/play">"Go to my table"</a>
    } else if is_director {
      <a class="button" href="/games/{game.id}/room">"Go to the room"</a>
    } else {
      <a class="button" href="/games/{game.id}/seating">"See who's playing"</a>
    }
  </div>
}

view GameList(heading: Str, games: List<ListedGame>) {
  if games.is_empty() { return }
  <section>
    <h2>{heading}</h2>
    <ul class="list games">
      for game in games { <GameRow game={game}/> }
    </ul>
  </section>
}

view GameRow(game: ListedGame) {
  <li>
    <div>
      if game.stage is :ended {
        <a href="/games/{game.id}/standings">{game.details.title}</a>
      } else {
        <a href="/games/{game.id}">{game.details.title}</a>
      }
      <small>
        "{locale.date(game.details.date, :full)} · "
        <span style.white-space="nowrap">{game.pair_count.with_noun("pair", "pairs")}</span>
      </small>
      if game.winners.first() is some(best) {
        <small>
          "Won by {game.winners.map(it => it.pair.names).join(", and by ")} with {percent(best.tally)}"
        </small>
      }
    </div>
    if game.my_standing is some(mine) and mine.place is some(place) {
      <span class="badge primary">"You: {ordinal(place)}, {percent(mine.tally)}"</span>
    } else if game.stage is :signing_up and game.my_pair is not none {
      <span class="badge success">"Signed up"</span>
    }
  </li>
}

view NewGameDialog(on.close) {
  var today = locale.local_date(Clock.now())

  <dialog.Dialog aria-label="Set up a game" on.close={on.close()}>
    // allow(unchecked-edit): it only suggests today's date.
    <form
      on.submit={
        id = await Server.games.create(form)
        router.push("/games/{id}")
      }
    >
      <h2>"Set up a game"</h2>
      <Field label="Title" name="title" placeholder="Monday Pairs" required autofocus/>
      <Field label="Date" name="date" type="date" value={@today} required/>
      <footer>
        <button type="button" on.click={on.close()}>"Cancel"</button>
        <button class="primary">"Create game"</button>
      </footer>
    </form>
  </dialog.Dialog>
}
