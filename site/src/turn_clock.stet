// How long a turn has left, and then the button that skips it.
import icons { Icon }
import ../../src/game { Turn }
import ../../src/game_view { GameView }
import ../../src/turns
import ./seats

pub view TurnClock(game: GameView, turn: Turn) {
  var now = Clock.now()

  // The device's clock may be behind the server's.
  live left = min(turn.began + game.pace.turn_time - @now, game.pace.turn_time)

  task tick {
    run while @left > 0s

    loop {
      await sleep(if @left > 1h { 1m } else { 1s })
      @now = Clock.now()
    }
  }

  <div class="row clock">
    <Icon name={icons.timer}/>
    if @left > 0s {
      <time role="timer">{time_left(@left)}</time>
    } else if turn.seat == game.my_seat {
      <span class="warning">"Your time is up, but you can play until someone skips you."</span>
    } else if seats.is_host(game) and turn.dispute is some(dispute) {
      <span class="warning">"Time is up, and {dispute.word} is waiting for your ruling."</span>
    } else {
      "Time is up."
      <button class="small" on.click={await Server.turns.skip(game.id, turn.seat)}>
        "Skip their turn"
      </button>
    }
  </div>
}

fn time_left(left: Duration) -> Text {
  seconds = left.ms().ceil_div(1000)
  if left > 1h {
    return "About {((seconds + 1800) / 3600).with_noun("hour", "hours")} left"
  }

  "{seconds / 60}:{(seconds % 60).zero_pad(2)} left"
}

expect time_left(24h) == "About 24 hours left" and time_left(61m) == "About 1 hour left"
expect time_left(65s) == "1:05 left" and time_left(1ms) == "0:01 left"
