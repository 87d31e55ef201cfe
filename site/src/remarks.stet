// What players have done besides moving, in words.
import icons { Icon }
import ../../src/game { Remark }
import ../../src/game_view { GameView }
import ./seats

pub view RemarkText(game: GameView, remark: Remark) {
  live who = seats.you_or_name(game, remark.seat)

  <span class="remark">
    match remark.event {
      :guessed(guess) if guess.is_right => {
        <Icon name={icons.target}/>
        "{@who} named {seats.whose(game, guess.rival)} word."
      }
      :guessed(guess) => {
        <Icon name={icons.circle_x}/>
        "{@who} guessed at {seats.whose(game, guess.rival)} word, and missed."
      }
      :allowed(word) => {
        <Icon name={icons.gavel}/>
        "{@who} allowed {word}."
      }
      :rejected(word) => {
        <Icon name={icons.gavel}/>
        "{@who} rejected {word}."
      }
      :lapsed(word) => {
        <Icon name={icons.hourglass}/>
        "{word} got no ruling in time."
      }
      :passed => {
        <Icon name={icons.skip_forward}/>
        "{@who} passed."
      }
      :skipped => {
        <Icon name={icons.timer_off}/>
        "{@who} ran out of time."
      }
      :bowed_out => {
        <Icon name={icons.log_out}/>
        "{@who} bowed out."
      }
    }
  </span>
}

// The remarks that came after this many moves and before the next, with the newest first.
pub fn after(game: GameView, rung_count: Int) -> List<Remark> {
  game.remarks.filter(remark => remark.after_rungs == rung_count).reversed()
}
