// How long a turn has left, and then the button that skips it or lets its word lapse.
import icons { Icon }
import tab
import ../../src/disputes
import ../../src/game { Turn }
import ../../src/game_view { GameView }
import ../../src/turns
import ./seats

// This keeps `now` at the server's time, once it has heard what that is.
pub view TurnClock(game: GameView, turn: Turn, edit now: Moment?) {
  // What the server last said the time was, and when that was heard.
  var reading: (Moment, MonotonicTime)? = none

  // A device may stop counting while it sleeps, so one answer isn't enough.
  task ask_the_time {
    run while tab.visible

    loop {
      told = await Server.turns.server_time() catch _ {
        await sleep(5s)  // The page already says when the server is out of reach.
        continue
      }

      @reading = (told, Clock.monotonic())
      await sleep(30s)
    }
  }

  task tick {
    run while tab.visible
    restart on @reading

    (told, heard) = @reading else return
    loop {
      @now = told + (Clock.monotonic() - heard)
      await sleep(1s)
    }
  }

  <div class="row clock">
    <Icon name={icons.timer}/>
    if @now is some(now) { <Countdown game={game} turn={turn} now={now}/> }
  </div>
}

view Countdown(game: GameView, turn: Turn, now: Moment) {
  // The turn may have begun since the last tick.
  live left = min(turn.began + game.pace.turn_time - now, game.pace.turn_time)

  if @left > 0s {
    <time role="timer">{time_left(@left)}</time>
  } else if turn.dispute is some(dispute) {
    <span class="warning">"Time is up, and {dispute.word} has had no ruling."</span>
    <button class="small" on.click={await Server.disputes.let_lapse(game.id, dispute.word)}>
      "Let it lapse"
    </button>
  } else if turn.seat == game.my_seat {
    <span class="warning">"Your time is up, but you can play until someone skips you."</span>
  } else {
    "Time is up."
    <button class="small" on.click={await Server.turns.skip(game.id, turn.seat)}>
      "Skip their turn"
    </button>
  }
}

fn time_left(left: Duration) -> Text {
  seconds = left.ms().ceil_div(1000)
  if left > 1h {
    return "About {((seconds + 1800) / 3600).with_noun("hour", "hours")} left"
  }

  "{seconds / 60}:{(seconds % 60).zero_pad(2)} left"
}

expect time_left(24h) == "About 24 hours left" and time_left(61m) == "About 1 hour left"
expect time_left(65s) == "1:05 left" and time_left(1ms) == "0:01 left"
