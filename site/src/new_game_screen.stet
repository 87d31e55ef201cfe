// Where a host chooses the starting word and the pace.
import router
import ../../share/setup { Pace }
import ../../src/lobby
import ./layout { NarrowShell }
import ./start_field { StartField }

// `after` is the id of the game that this is a rematch of.
view NewGameScreen(after: Text? = none) at "/new" in NarrowShell {
  live heading = if after is none { "Host a game" } else { "Host a rematch" }
  var start = ""
  var pace = Pace.quick

  <title>{@heading}</title>
  <h1>{@heading}</h1>
  <form
    class="card"
    on.submit={
      game_id = match after {
        some(earlier) => await Server.lobby.rematch(earlier, @start, @pace)
        none => await Server.lobby.create(@start, @pace)
      }

      router.push("/games/{game_id}")
    }
  >
    <StartField typed={edit @start}/>
    <label>
      "Pace"
      <select aria-label="Pace" value={edit @pace}>
        for choice in Pace.all {
          <option value={choice.name}>{choice.label}</option>
        }
      </select>
      <small>"Once someone's time is up, the others may skip their turn."</small>
    </label>
    <button class="primary">"Open the lobby"</button>
  </form>
}
