// A slow host costs nobody their turn, and a late player can't stall with junk.
import server/scenarios { wait }
import ./friends { Friends, playing, refusal }
import ./main { play }
import ./turns

with scenarios

// Bo has just put BANT forward, which would make only Cy warmer.
fn over_bant() -> Friends {
  friends = playing()
  friends.climb(["BOLD", "BALD", "BAND", "BANT"])
  friends
}

test "nobody can skip a turn while its word is waiting" {
  play(() => {
    friends = over_bant()
    wait(2m)
    for rival in [copy friends.cy, copy friends.ann] {
      expect refusal(rival, Server.turns.skip(friends.id, 1)) == "BANT is waiting for a ruling."
    }

    expect friends.whose_turn() == 1
  })
}

test "a player whose time is up can play a listed word, but can't put another forward" {
  is_skipped = each(true, false)
  play(() => {
    friends = playing()
    Friends { id, ann, bo, .. } = friends
    wait(2m)
    expect refusal(bo, Server.turns.move(id, "COLD", "COLX"))
      == "COLX isn't in our list, and your time is up, so it's too late for a ruling."
    if is_skipped {
      ann.send(Server.turns.skip(id, 1))
    } else {
      bo.send(Server.turns.move(id, "COLD", "CORD"))
    }

    expect friends.whose_turn() == 2
  })
}
