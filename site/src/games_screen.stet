// The first screen lists the club's games.
import icons { Icon }
import locale
import router
import widgets/dialog
import ../../src/account
import ../../src/games { ListedGame }
import ./layout { Field, Shell }

view GamesScreen() at "/" in Shell {
  live listed = await Server.games.list()
  live is_director = await Server.account.is_director()
  var is_creating = false

  <title>"Games"</title>
  <header>
    <h1>"Games"</h1>
    if @is_director {
      <button class="primary" on.click={@is_creating = true}>
        <Icon name={icons.plus}/>"New game"
      </button>
    }
  </header>
  if @is_creating { <NewGameDialog on.close={@is_creating = false}/> }
  if @listed.is_empty() {
    <div class="empty">
      <Icon name={icons.spade}/>
      <h2>"No games yet"</h2>
      <p>"Once a director has set one up, pairs can sign up for it here."</p>
    </div>
  }
  <ul class="list games">
    for game in @listed { <GameRow game={game}/> }
  </ul>
}

view GameRow(game: ListedGame) {
  <li>
    <div>
      <a href="/games/{game.id}"><strong>{game.details.title}</strong></a>
      <small>{locale.date(game.details.date, :full)}</small>
    </div>
  </li>
}

view NewGameDialog(on.close) {
  var today = locale.local_date(Clock.now())

  <dialog.Dialog aria-label="Set up a game" on.close={on.close()}>
    // allow(unchecked-edit): it only suggests today's date.
    <form
      on.submit={
        id = await Server.games.create(form)
        router.push("/games/{id}")
      }
    >
      <h2>"Set up a game"</h2>
      <Field label="Title" name="title" placeholder="Monday Pairs" required autofocus/>
      <Field label="Date" name="date" type="date" value={@today} required/>
      <footer>
        <button type="button" on.click={on.close()}>"Cancel"</button>
        <button class="primary">"Create game"</button>
      </footer>
    </form>
  </dialog.Dialog>
}
