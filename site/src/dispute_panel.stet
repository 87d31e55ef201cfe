// A word that's waiting for the host's ruling, and what the user can do about it.
import icons { Icon }
import ../../share/setup { host_seat }
import ../../share/words
import ../../src/disputes
import ../../src/game { Dispute, Seat }
import ../../src/game_view { GameView }
import ./seats
import ./tiles { Tiles }

pub view DisputePanel(game: GameView, mover: Seat, dispute: Dispute) {
  live word = dispute.word
  live from = seats.current_word(game)
  live judge = if seats.is_host(game) { "you rule" } else { "{seats.host_name(game)} rules" }

  <Tiles
    word={@word}
    size={:huge}
    marked={[words.changed_position(@from, @word)]}
    class="disputed"
  />
  <p>
    "{seats.you_or_name(game, mover)} changed {@from} to {@word}, which isn't in our list. Nobody gets a clue until {@judge}."
  </p>
  <div class="shifts opinions" role="status">
    for opinion in dispute.opinions key opinion.seat {
      <span class={if opinion.is_in_favor { "badge success" } else { "badge danger" }}>
        <Icon name={if opinion.is_in_favor { icons.thumbs_up } else { icons.thumbs_down }}/>
        "{seats.you_or_name(game, opinion.seat)} {if opinion.is_in_favor { "backed it" } else { "objected" }}"
      </span>
    }
  </div>
  <div class="row">
    if seats.is_host(game) {
      <Ruling game_id={game.id} dispute={dispute} is_own={mover == host_seat}/>
    } else if mover != game.my_seat {
      <button on.click={await Server.disputes.give_opinion(game.id, @word, true)}>
        "It's a word"
      </button>
      <button on.click={await Server.disputes.give_opinion(game.id, @word, false)}>
        "I object"
      </button>
    }
    if mover == game.my_seat {
      <button on.click={await Server.disputes.take_back(game.id, @word)}>"Take it back"</button>
    }
  </div>
}

view Ruling(game_id: Text, dispute: Dispute, is_own: Bool) {
  if is_own and not dispute.opinions.any(opinion => opinion.is_in_favor) {
    <span class="muted">
      "It's your own word, so you can allow it only while a rival backs it."
    </span>
  } else {
    <button class="primary" on.click={await Server.disputes.allow(game_id, dispute.word)}>
      "Allow {dispute.word}"
    </button>
  }
  if not (is_own and dispute.opinions.is_empty()) {
    <button on.click={await Server.disputes.reject(game_id, dispute.word)}>"Reject it"</button>
  }
}
