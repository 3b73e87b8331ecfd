// One board's results from every table.
import icons { Icon }
import extra/data_table
import ../../share/board { BoardNumber, Side }
import ../../src/games
import ../../src/travellers { BoardLink, Source, TravellerLine }
import ./game_frame { GameFrame }
import ./parts { BoardFace, ContractText, DoubtBadge, EntryText, PairName, board_facts }
import ./ruling_views { RulingButton, RulingDialog, RulingList }
import ./sheet { Sheet, column }
import ./wording { earned, figure_for }

view TravellerScreen(id: Text, number: BoardNumber) at "/games/{id}/boards/{number}" in GameFrame {
  live overview = await Server.games.overview(id)
  live traveller = await Server.travellers.of_board(id, number)
  var correcting: Source? = none

  <BoardStrip game_id={id} boards={@traveller.boards} current={number}/>
  <div class="row">
    <BoardFace board={number}/>
    <hgroup><h2>"Board {number}"</h2><p>{board_facts(number)}</p></hgroup>
  </div>
  if @traveller.lines is some(lines) {
    <Lines
      number={number}
      lines={lines}
      my_pair={@traveller.my_pair}
      may_correct={@traveller.may_correct}
      on.correct={@correcting = value}
    />
    <Scoring lines={lines} is_scaled={@overview.plan?.is_scaled == true}/>
    <RulingList sources={lines.filter_map(line => line.source)}/>
    if @correcting is some(source) {
      <RulingDialog game_id={id} source={source} on.close={@correcting = none}/>
    }
  } else {
    <div class="empty">
      <Icon name={icons.lock}/>
      if @traveller.my_pair is none {
        <p>"You'll see this board's results when play ends."</p>
      } else {
        <p>"You'll see this board's results once yours is confirmed, or when play ends."</p>
      }
    </div>
  }
}

view Scoring(lines: List<TravellerLine>, is_scaled: Bool) {
  most = lines.map(line => line.north_south.available).max() else 0
  has_award = lines.any(line => line.score is some(:award(_)))

  if most == 0 { return }
  <p class="muted">
    "A pair gets 2 matchpoints (MPs) for each pair that they beat in their direction, and 1 for a tie. "
    if is_scaled {
      "Those are then scaled, so that every board weighs the same. "
      if has_award { "An award is a share of the maximum. " }
    } else if has_award {
      "An award is a share of the maximum, and counts as a tie for the other pairs. "
    }
    "The maximum here is {most}."
  </p>
}

view BoardStrip(game_id: Text, boards: List<BoardLink>, current: Int) {
  <nav class="board-chips" aria-label="Choose a board">
    for link in boards {
      <a
        href="/games/{game_id}/boards/{link.number}"
        class="board-chip"
        class.settled={link.is_open}
        aria-current={if link.number == current { "page" }}
      >
        {link.number}
      </a>
    }
  </nav>
}

fn columns(may_correct: Bool) -> List<data_table.Column> {
  var all: List<data_table.Column> = [
    column("table", "Table", is_extra: not may_correct),
    column("north_south", "NS", is_extra: may_correct),
    column("east_west", "EW", is_extra: may_correct),
    column("contract", "Contract"),
    column("points", "NS score", numeric: true),
    column("north_south_earned", "NS MPs", numeric: true, is_extra: may_correct),
    column("east_west_earned", "EW MPs", numeric: true, is_extra: may_correct),
  ]
  if may_correct { all.push(data_table.actions_column("Correct", 88)) }
  all
}

view Lines(
  number: BoardNumber,
  lines: List<TravellerLine>,
  my_pair: Int?,
  may_correct: Bool,
  on.correct: Source,
) {
  <Sheet
    rows={lines}
    columns={columns(may_correct)}
    label="Results of board {number}"
    empty="This board isn't in the game."
  >
    view content(line, field) {
      match field {
        "table" => if line.source is some(source) { {source.entry.table} }
        "north_south" => <PairOnLine line={line} side={:north_south} my_pair={my_pair}/>
        "east_west" => <PairOnLine line={line} side={:east_west} my_pair={my_pair}/>
        "contract" => if line.source is some(source) {
          <EntryText entry={source.entry} is_doubtful={line.is_doubtful}/>
        } else if line.score is some(shown) {
          <span class="outcome">
            <ContractText score={shown}/>
            if line.is_doubtful { " " <DoubtBadge/> }
          </span>
        }
        "points" => if line.score is some(shown) {
          <strong>{figure_for(:north_south, shown, number)}</strong>
        }
        "north_south_earned" => if line.north_south.available > 0 { {earned(line.north_south)} }
        "east_west_earned" => if line.east_west.available > 0 { {earned(line.east_west)} }
        else => if line.source is some(source) {
          <RulingButton entry={source.entry} on.click={on.correct(source)}/>
        }
      }
    }
  </Sheet>
}

view PairOnLine(line: TravellerLine, side: Side, my_pair: Int?) {
  if line.source is some(source) {
    pair = if side is :north_south { source.north_south } else { source.east_west }
    <PairName pair={pair} is_mine={pair.number == my_pair} on_phone={:number}/>
  } else {
    <span class="muted wide-only">"Another pair"</span>
  }
}
