// Where a host chooses the starting word and the pace.
import icons { Icon }
import router
import ../../share/setup { Pace }
import ../../share/word_list
import ../../share/words { Word }
import ../../src/lobby
import ./layout { NarrowShell }
import ./tiles { WordField }

// These each have many ways to go on.
const good_starts: List<Word> = [
  "COLD", "BARE", "MINT", "LAKE", "PORT", "SAND", "FIRE", "BELL", "MOOD", "TIME", "SEAT", "WIND",
]

// `after` is the id of the game that this is a rematch of.
view NewGameScreen(after: Text? = none) at "/new" in NarrowShell {
  live heading = if after is none { "Host a game" } else { "Host a rematch" }
  var start = ""
  var pace = Pace.quick

  fn surprise() {
    others = good_starts.filter(word => word != @start)
    @start = others[Random.below(others.size)]
  }

  <title>{@heading}</title>
  <h1>{@heading}</h1>
  <form
    class="card"
    on.submit={
      game_id = match after {
        some(earlier) => await Server.lobby.rematch(earlier, @start, @pace)
        none => await Server.lobby.create(@start, @pace)
      }

      router.push("/games/{game_id}")
    }
  >
    <div class="row bottom">
      <WordField label="Starting word" typed={edit @start} name="start" autofocus/>
      <button type="button" class="ghost" on.click={surprise()}>
        <Icon name={icons.dices}/>
        "Surprise me"
      </button>
    </div>
    <p class="muted" role="status">{advice_on(@start)}</p>
    <label>
      "Pace"
      <select aria-label="Pace" value={edit @pace}>
        for choice in Pace.all {
          <option value={choice.name}>{choice.label}</option>
        }
      </select>
      <small>"Once someone's time is up, the others may skip their turn."</small>
    </label>
    <button class="primary">"Open the lobby"</button>
  </form>
}

fn advice_on(typed: Str) -> Text {
  start = words.parse(typed) else return "Everyone's ladder begins here."
  match word_list.next_words(start, []).size {
    0 => "No common word is one letter away from {start}, so the game may not get far."
    count => "{start} has {count.with_noun("possible first move", "possible first moves")}."
  }
}
