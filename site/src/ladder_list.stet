// Every word so far, with the newest at the top, and what each did to whom.
import icons { Icon }
import ../../share/ladder { Rung, Shift }
import ../../share/words
import ../../src/game_view { GameView }
import ./remarks { RemarkText }
import ./seats
import ./tiles { Tiles }

pub view LadderList(game: GameView) {
  <div class="card stack ladder">
    <h2>"The ladder"</h2>
    <ol>
      for index, rung in game.rungs.reversed() key rung.word {
        number = game.rungs.size - index
        <RemarkRows game={game} after_rungs={number}/>
        <RungRow game={game} rung={rung} number={number}/>
      }
      <RemarkRows game={game} after_rungs={0}/>
      <li class="rung">
        <span class="step"></span>
        <Tiles word={game.start} size={:small}/>
        <span class="muted">"{seats.host_name(game)}'s starting word"</span>
      </li>
    </ol>
  </div>
}

view RemarkRows(game: GameView, after_rungs: Int) {
  for index, remark in remarks.after(game, after_rungs) key index {
    <li class="aside"><RemarkText game={game} remark={remark}/></li>
  }
}

view RungRow(game: GameView, rung: Rung, number: Int) {
  live before = ladder.word_after(game.start, game.rungs, number - 1)

  <li class="rung">
    <span class="step">"{number}"</span>
    <Tiles word={rung.word} size={:small} marked={[words.changed_position(@before, rung.word)]}/>
    <span class="mover">{seats.you_or_name(game, rung.seat)}</span>
    <Shifts game={game} rung={rung}/>
  </li>
}

// The announcement that followed a move.
pub view Shifts(game: GameView, rung: Rung) {
  <span class="shifts">
    <ShiftChip game={game} rung={rung} shift={:warmer}/>
    <ShiftChip game={game} rung={rung} shift={:colder}/>
    if rung.shifts.all(shift => shift is :same) {
      <span class="shift">"No change for anyone"</span>
    }
  </span>
}

view ShiftChip(game: GameView, rung: Rung, shift: Shift) {
  live shifted = game.players.map(player => player.seat).filter(seat => rung.shifts[seat] == shift)

  if @shifted.is_empty() { return }
  <span class="shift {shift.name}">
    <Icon name={if shift is :warmer { icons.flame } else { icons.snowflake }}/>
    "{seats.you_and_names(game, @shifted)} got {shift.name}"
  </span>
}
