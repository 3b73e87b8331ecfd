// Goes around each of a game's screens.
import locale
import ../../src/game { Stage }
import ../../src/games
import ./layout { Shell }

pub view GameFrame(id: Text, children: view()) at "/games/{id}" in Shell {
  live overview = await Server.games.overview(id)

  <title>{@overview.details.title}</title>
  <header>
    <hgroup>
      <h1>{@overview.details.title}</h1>
      <p class="row">
        {locale.date(@overview.details.date, :full)} <StageBadge stage={@overview.stage}/>
      </p>
    </hgroup>
  </header>
  children()
}

view StageBadge(stage: Stage) {
  match stage {
    :signing_up => <span class="badge">"Signing up"</span>
    :playing => <span class="badge success">"In play"</span>
    :ended => <span class="badge">"Play has ended"</span>
  }
}
