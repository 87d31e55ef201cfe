import tasks
import server/scenarios
import ./account { joined }
import ./friends { Friends, playing, refusal, seen_by }
import ./main { play }

with scenarios

test "two right guesses out of three win, without taking a turn" {
  play(() => {
    Friends { id, ann, bo, cy } = playing(ann: "WARM", bo: "BAKE", cy: "MINT")
    expect cy.send(Server.guesses.make(id, 0, "warm"))
    expect not cy.send(Server.guesses.make(id, 1, "bare"))
    expect seen_by(cy, id).phase is :playing(turn) and turn.seat == 1
    expect cy.send(Server.guesses.make(id, 1, "bake"))
    expect seen_by(bo, id).phase == :over(:named(2))
    expect refusal(ann, Server.guesses.make(id, 1, "bake")) == "This game is over."
    expect seen_by(bo, id).players[2].guesses.filter_map(it => it.word) == ["WARM", "BARE", "BAKE"]
  })
}

test "a guess is at one rival, so another's word doesn't count" {
  play(() => {
    Friends { id, cy, .. } = playing(ann: "WARM", bo: "BAKE", cy: "MINT")
    expect not cy.send(Server.guesses.make(id, 0, "bake"))
    expect cy.send(Server.guesses.make(id, 1, "bake"))
  })
}

test "nobody wins by naming their own word, or one rival's twice, and a slip costs nothing" {
  play(() => {
    Friends { id, cy, .. } = playing()
    expect cy.send(Server.guesses.make(id, 0, "warm"))
    expect refusal(cy, Server.guesses.make(id, 0, "warm")) == "You've already named their word."
    for seat in [2, 3] {
      expect refusal(cy, Server.guesses.make(id, seat, "mint")) == "Choose one of your rivals."
    }

    expect not cy.send(Server.guesses.make(id, 1, "bare"))
    expect refusal(cy, Server.guesses.make(id, 1, "Bare")) == "You've already tried BARE on them."
    expect refusal(cy, Server.guesses.make(id, 1, "bak")).contains("four letters")
    expect refusal(joined("Di"), Server.guesses.make(id, 1, "bake")) == "You aren't in that game."
    expect seen_by(cy, id).players[2].guesses.size == 2
  })
}

test "rivals see how a guess went, but not the word" {
  play(() => {
    Friends { id, ann, bo, cy } = playing()
    _ = cy.send(Server.guesses.make(id, 1, "bake"))
    for rival in [ann, bo] {
      [guess] = seen_by(rival, id).players[2].guesses else panic("there's one guess")
      expect guess.rival == 1 and guess.is_right and guess.word is none
    }
  })
}

test "of five guesses that are sent at once, three are made" {
  play(() => {
    simulate(only: [], () => {
      Friends { id, cy, .. } = playing()
      tries = ["bare", "bate", "base", "bane", "babe"]
      replies = tasks.map_index(5, i => cy.post_call(Server.guesses.make(id, 1, tries[i])))
      expect replies.count(reply => reply.contains("You've used all your guesses.")) == 2
      expect seen_by(cy, id).players[2].guesses.size == 3
    })
  })
}

test "when two people make their winning guess at once, one of them wins" {
  play(() => {
    simulate(only: [], () => {
      Friends { id, ann, bo, cy } = playing()
      racers = [copy bo, copy cy]
      expect bo.send(Server.guesses.make(id, 2, "mint"))
        and cy.send(Server.guesses.make(id, 1, "bake"))
      replies = tasks.map_index(2, i => racers[i].post_call(Server.guesses.make(id, 0, "warm")))
      late =
        replies.find_where(reply => reply.contains("This game is over.")) else panic("both won")
      expect seen_by(ann, id).phase == :over(:named(2 - late))
    })
  })
}
