// The buttons that stop a game early, for one player or for all of them.
import widgets/dialog
import ../../src/game_view { GameView }
import ../../src/turns
import ./seats

pub view WaysOut(game: GameView) {
  <div class="row ways-out">
    if not seats.me(game).has_bowed_out {
      <button class="ghost small" on.click={await bow_out(game)}>"Bow out"</button>
    }
    if seats.is_host(game) {
      <button class="ghost small" on.click={await call_off(game.id)}>"Call the game off"</button>
    }
  </div>
}

fn bow_out(game: GameView) {
  is_last_person = game.players.count(it => not it.is_computer and not it.has_bowed_out) == 1
  detail = if is_last_person {
    "You're the last person in the race, so the game will end with no winner."
  } else {
    "You'll take no more turns or guesses, and can't win. You can still watch, but if only one player is left, the game ends with no winner."
  }

  if await dialog.confirm(
    "Bow out?",
    detail: detail,
    accept: "Leave the race",
    is_destructive: true,
  ) {
    await Server.turns.bow_out(game.id)
  }
}

fn call_off(game_id: Text) {
  detail = "Nobody will win, and every word will be revealed."
  if await dialog.confirm(
    "Call the game off?",
    detail: detail,
    accept: "End it",
    is_destructive: true,
  ) {
    await Server.turns.call_off(game_id)
  }
}
