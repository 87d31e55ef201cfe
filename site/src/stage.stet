// The top of the board during play: the common word, and what's happening to it.
import ../../src/game { Turn }
import ../../src/game_view { GameView }
import ./dispute_panel { DisputePanel }
import ./ladder_list { Shifts }
import ./move_form { MoveForm }
import ./remarks { RemarkText }
import ./seats
import ./tiles { Tiles }
import ./turn_clock { TurnClock }

pub view Stage(game: GameView, turn: Turn) {
  var now: Moment? = none
  live is_late = @now is some(now) and now >= turn.began + game.pace.turn_time
  live is_my_turn = seats.has_turn(game, game.my_seat)
  live heading = turn_heading(game, turn)

  <title>"{@heading} · Getting Warmer"</title>
  <div class="card stage" class.my-turn={@is_my_turn} tabindex="-1">
    <h1 aria-live="polite">{@heading}</h1>
    <TurnClock game={game} turn={turn} now={edit @now}/>
    if turn.dispute is some(dispute) {
      <DisputePanel game={game} mover={turn.seat} dispute={dispute} key={dispute.word}/>
    } else if @is_my_turn {
      <MoveForm game={game} turn={turn} is_late={@is_late} key={game.rungs.size}/>
    } else {
      <Tiles word={seats.current_word(game)} size={:huge} key={game.rungs.size}/>
    }
    <div class="latest" role="status">
      if game.rungs.last() is some(rung) {
        <span class="muted">"{seats.you_or_name(game, rung.seat)} played {rung.word}."</span>
        <Shifts game={game} rung={rung}/>
      } else {
        <span class="muted">"Everyone starts stone cold."</span>
      }
      if remarks.after(game, game.rungs.size).first() is some(remark) {
        <RemarkText game={game} remark={remark}/>
      }
    </div>
  </div>
}

fn turn_heading(game: GameView, turn: Turn) -> Text {
  if turn.dispute is some(dispute) { return "Is {dispute.word} a word?" }
  if turn.seat == game.my_seat { "Your turn" } else { "{seats.name(game, turn.seat)}'s turn" }
}
