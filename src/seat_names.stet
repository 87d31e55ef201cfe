// What a game's players are called on its screens. A clue is no use unless it says whom it's about.
import ./account
import ./game { Game, Player }
import ./legible
import ./state { State }

// Gives a name for each seat, and no two are alike.
pub fn of(db: State, game: Game) -> List<Text> {
  told_apart(game.players.map(player => name_of(db, player)))
}

fn name_of(db: State, player: Player) -> Text {
  if player.computer is some(computer) {
    computer.label
  } else {
    account.name_of(db, player.user_id)
  }
}

// A name gets its seat's number if it could be taken for another's, for one that has been given a
// number, or for the page's "You". An earlier release may have saved one with nothing visible.
fn told_apart(names: [Text]) -> List<Text> {
  keys = names.map(name => legible.key(name))
  List.filled_by(names.size, seat => {
    key = keys[seat]
    if key.is_empty() { return "#{seat + 1}" }
    is_clear = keys.count(other => other == key) == 1 and not key.has('#') and key != "you"
    if is_clear { names[seat] } else { "{names[seat]} #{seat + 1}" }
  })
}

expect told_apart(["Sam", "Bo", "sam"]) == ["Sam #1", "Bo", "sam #3"]
