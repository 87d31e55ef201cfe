// The top of the board: the common word, and what's happening to it.
import ../../src/game { Turn }
import ../../src/game_view { GameView }
import ./dispute_panel { DisputePanel }
import ./ending
import ./ladder_list { Shifts }
import ./move_form { MoveForm }
import ./remarks { RemarkText }
import ./seats
import ./tiles { Tiles }
import ./turn_clock { TurnClock }

pub view Stage(game: GameView) {
  live is_my_turn = seats.has_turn(game, game.my_seat)
  live heading = match game.phase {
    :lobby => ""
    :playing(turn) => turn_heading(game, turn)
    :over(how) => ending.heading(game, how)
  }

  <title>"{@heading} · Getting Warmer"</title>
  <div class="card stage" class.my-turn={@is_my_turn} tabindex="-1">
    <h1 aria-live="polite">{@heading}</h1>
    if game.phase is :playing(turn) {
      <TurnClock game={game} turn={turn} key={turn.began.ms()}/>
    }
    if game.phase is :over(how) { <p>{ending.explanation(game, how)}</p> }
    if game.phase is :playing(turn) and turn.dispute is some(dispute) {
      <DisputePanel game={game} mover={turn.seat} dispute={dispute} key={dispute.word}/>
    } else if @is_my_turn {
      <MoveForm game={game} key={game.rungs.size}/>
    } else {
      <Tiles word={seats.current_word(game)} size={:huge} key={game.rungs.size}/>
    }
    <div class="latest" role="status">
      if game.rungs.last() is some(rung) {
        <span class="muted">"{seats.you_or_name(game, rung.seat)} played {rung.word}."</span>
        <Shifts game={game} rung={rung}/>
      } else if game.phase is :playing(_) {
        <span class="muted">"Everyone starts stone cold."</span>
      }
      if remarks.after(game, game.rungs.size).first() is some(remark) {
        <RemarkText game={game} remark={remark}/>
      }
    </div>
  </div>
}

fn turn_heading(game: GameView, turn: Turn) -> Text {
  if turn.dispute is some(dispute) { return "Is {dispute.word} a word?" }
  if turn.seat == game.my_seat { "Your turn" } else { "{seats.name(game, turn.seat)}'s turn" }
}
