// The top of the board: the common word, and what's happening to it.
import ../../src/game { Ending, Turn }
import ../../src/game_view { GameView }
import ./dispute_panel { DisputePanel }
import ./ladder_list { Shifts }
import ./move_form { MoveForm }
import ./remarks { RemarkText }
import ./seats
import ./tiles { Tiles }
import ./wording

pub view Stage(game: GameView) {
  live heading = match game.phase {
    :lobby => ""
    :playing(turn) => turn_heading(game, turn)
    :over(ending) => ending_heading(game, ending)
  }

  <title>"{@heading} · Getting Warmer"</title>
  <div class="card stage" class.my-turn={seats.has_turn(game)} tabindex="-1">
    <h1 aria-live="polite">{@heading}</h1>
    if game.phase is :playing(turn) and turn.dispute is some(dispute) {
      <DisputePanel game={game} mover={turn.seat} dispute={dispute} key={dispute.word}/>
    } else if seats.has_turn(game) {
      <MoveForm game={game} key={game.rungs.size}/>
    } else {
      <Tiles word={seats.current_word(game)} size={:huge} key={game.rungs.size}/>
    }
    <div class="latest" role="status">
      if game.rungs.last() is some(rung) {
        <span class="muted">"{seats.you_or_name(game, rung.seat)} played {rung.word}."</span>
        <Shifts game={game} rung={rung}/>
      } else {
        <span class="muted">"Everyone starts stone cold."</span>
      }
      if remarks.after(game, game.rungs.size).first() is some(remark) {
        <RemarkText game={game} remark={remark}/>
      }
    </div>
  </div>
}

fn turn_heading(game: GameView, turn: Turn) -> Text {
  if turn.dispute is some(dispute) { return "Is {dispute.word} a word?" }
  if turn.seat == game.my_seat { "Your turn" } else { "{seats.name(game, turn.seat)}'s turn" }
}

fn ending_heading(game: GameView, ending: Ending) -> Text {
  winners = match ending {
    :reached(arrived) => arrived
    :named(seat) => [seat]
    :dead_end | :deserted | :called_off => return "Nobody wins"
  }

  names = wording.listed(winners.map(seat => seats.you_or_name(game, seat)))
  if winners.size > 1 or winners.has(game.my_seat) { "{names} win!" } else { "{names} wins!" }
}
