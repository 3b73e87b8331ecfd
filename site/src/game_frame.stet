// Goes around each of a game's screens.
import locale
import router
import ../../src/game { Stage }
import ../../src/games { Overview }
import ./game_controls { GameControls }
import ./layout { Shell }

pub view GameFrame(id: Text, children: view()) at "/games/{id}" in Shell {
  live overview = await Server.games.overview(id)

  <title>{@overview.details.title}</title>
  <header>
    <hgroup>
      <h1>{@overview.details.title}</h1>
      <p class="row">
        {locale.date(@overview.details.date, :full)} <StageBadge stage={@overview.stage}/>
      </p>
    </hgroup>
    if @overview.is_director { <GameControls overview={@overview}/> }
  </header>
  if @overview.stage is not :signing_up or router.segments().size > 2 {
    <GameNav overview={@overview}/>
  }
  children()
}

view GameNav(overview: Overview) {
  live id = overview.id

  <nav class="game-nav" aria-label="This game">
    if overview.my_pair is not none and overview.stage is not :ended {
      <NavLink to="/games/{@id}/play" section="play">"My table"</NavLink>
    }
    if overview.is_director {
      <NavLink to="/games/{@id}/room" section="room">"Room"</NavLink>
    }
    if overview.stage is :ended {
      <NavLink to="/games/{@id}/standings" section="standings">"Standings"</NavLink>
    }
    if overview.my_pair is some(pair) {
      <NavLink to="/games/{@id}/scorecards/{pair}" section="scorecards">"Scorecard"</NavLink>
    }
    <NavLink to="/games/{@id}/boards/1" section="boards">"Boards"</NavLink>
    <NavLink to="/games/{@id}/seating" section="seating">"Seating"</NavLink>
    if overview.stage is :signing_up { <NavLink to="/games/{@id}" section="">"Pairs"</NavLink> }
  </nav>
}

view NavLink(to: Href, section: Str, children: view()) {
  live is_current = (router.segments().get(2) else "") == section

  <a href={to} aria-current={if @is_current { "page" }}>
    children()
  </a>
}

view StageBadge(stage: Stage) {
  match stage {
    :signing_up => <span class="badge">"Signing up"</span>
    :playing => <span class="badge success">"In play"</span>
    :ended => <span class="badge">"Play has ended"</span>
  }
}
