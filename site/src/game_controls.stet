// The director's buttons at the top of a game.
import editing { Draft }
import icons { Icon }
import router
import widgets/dialog
import widgets/menus
import ../../share/movement { min_pairs }
import ../../src/games { Overview }
import ../../src/progress
import ../../src/stages
import ./layout { Field }
import ./start_dialog { StartDialog }

pub view GameControls(overview: Overview) {
  var is_editing = false

  action delete() {
    skip if running

    detail = "Its list of pairs is deleted too."
    if await dialog.confirm(
      "Delete {overview.details.title}?",
      detail,
      accept: "Delete",
      is_destructive: true,
    ) {
      await Server.games.delete(overview.id)
      router.replace("/")
    }
  }

  <div class="row">
    if overview.stage is :signing_up { <StartButton overview={overview}/> }
    if overview.stage is :playing {
      <button class="primary" on.click={await end_play(overview.id)}>"End play"</button>
    }
    <menus.Menu aria-label="More" class="icon">
      view label() { <Icon name={icons.ellipsis}/> }
      <menus.MenuItem on.click={@is_editing = true}>"Edit title or date"</menus.MenuItem>
      if overview.stage is :playing {
        <menus.MenuItem on.click={await Server.stages.return_to_sign_up(overview.id)}>
          "Go back to sign-up"
        </menus.MenuItem>
      }
      if overview.stage is :signing_up {
        <menus.MenuItem on.click={delete()}>"Delete game"</menus.MenuItem>
      }
    </menus.Menu>
  </div>
  if @is_editing {
    <DetailsDialog overview={overview} on.close={@is_editing = false}/>
  }
}

fn end_play(id: Text) {
  room = await Server.progress.of_game(id)
  unsettled = room.slots.size - room.counts.settled
  var detail =
    "Everyone will see the standings, and pairs can't enter any more results. This can't be undone."
  if unsettled > 0 {
    detail += " {unsettled.with_noun("result is", "results are")} missing or unconfirmed, and will be left out until settled."
  }

  if await dialog.confirm("End play?", detail, accept: "End play now") {
    await Server.stages.end_play(id)
    router.push("/games/{id}/standings")
  }
}

view StartButton(overview: Overview) {
  live has_enough = overview.pairs.size >= min_pairs
  var is_open = false

  if not @has_enough {
    <span class="muted">"It takes {min_pairs} pairs to play."</span>
  }
  <button class="primary" disabled={not @has_enough} on.click={@is_open = true}>
    "Start play"
  </button>
  if @is_open {
    <StartDialog overview={overview} on.close={@is_open = false}/>
  }
}

view DetailsDialog(overview: Overview, on.close) {
  var draft = Draft.of(overview.details)

  <dialog.Dialog aria-label="Edit this game" on.close={on.close()}>
    <form
      edits={edit @draft}
      key={overview.id}
      on.submit={
        await Server.games.update(overview.id, form)
        on.close()
      }
    >
      <h2>"Edit this game"</h2>
      <Field label="Title" value={edit @draft.title} required autofocus/>
      <Field label="Date" type="date" value={edit @draft.date} required/>
      <footer>
        <button type="button" on.click={on.close()}>"Cancel"</button>
        <button class="primary">"Save"</button>
      </footer>
    </form>
  </dialog.Dialog>
}
