// The director's view of the room: how far each table has got, and where they're needed.
import widgets/tooltips
import ../../share/entry { Status }
import ../../src/doubts
import ../../src/progress { Slot }
import ./game_frame { GameFrame }

view RoomScreen(id: Text) at "/games/{id}/room" in GameFrame {
  live room = await Server.progress.of_game(id)
  live doubtful = await Server.doubts.in_room(id)
  live tables = Set.of(@room.slots.map(slot => slot.table).sorted())

  if @room.slots.is_empty() {
    <p class="empty">"Once play starts, you can follow each table here."</p>
    return
  }
  <dl class="stats">
    <div><dt>"Settled"</dt><dd>{@room.counts.settled}</dd></div>
    <div><dt>"Unconfirmed"</dt><dd>{@room.counts.unconfirmed}</dd></div>
    <div><dt>"Disputed"</dt><dd>{@room.counts.disputed}</dd></div>
    <div><dt>"No result"</dt><dd>{@room.counts.missing}</dd></div>
  </dl>
  for at, slot in @room.slots.filter(it => it.status is some(:disputed(_))) key at {
    <p class="alert danger">
      <a href="/games/{id}/boards/{slot.board}">"Table {slot.table} disputes board {slot.board}"</a>
    </p>
  }
  for at, doubt in @doubtful key at {
    <p class="alert warning">
      <a href="/games/{id}/boards/{doubt.board}">
        "Check the declarer at table {doubt.table} on board {doubt.board}"
      </a>
    </p>
  }
  <ul class="list">
    for table in @tables {
      <TableProgress
        game_id={id}
        table={table}
        slots={@room.slots.filter(it => it.table == table)}
      />
    }
  </ul>
  <p class="muted">
    "Each table's boards are in the order of play. Choose one to enter, settle or correct its result."
  </p>
  <tooltips.Tooltips/>
}

view TableProgress(game_id: Text, table: Int, slots: List<Slot>) {
  <li class="table-progress">
    <strong>"Table {table}"</strong>
    <div class="rounds">
      for round in Set.of(slots.map(slot => slot.round)) {
        <span class="board-chips">
          for slot in slots.filter(it => it.round == round) key slot.board {
            <a
              href="/games/{game_id}/boards/{slot.board}"
              class="board-chip {describe(slot.status)}"
              aria-label="Board {slot.board} at table {table}, {describe(slot.status)}"
              data-tip="Round {round}, {describe(slot.status)}"
            >
              {slot.board}
            </a>
          }
        </span>
      }
    </div>
  </li>
}

// This is both the word for a status and its class.
table describe(status: Status?) -> Literal {
  none                             => "open"
  some(:entered(_))                => "unconfirmed"
  some(:disputed(_))               => "disputed"
  some(:confirmed) or some(:ruled) => "settled"
  some(:not_played)                => "unplayed"
}
