// Adding computers to a lobby, and removing them.
import tasks
import server/scenarios
import ./account { joined, signed_in }
import ./draws
import ./friends { Friends, names_seen_by, playing, refusal, seen_by }
import ./lobby
import ./main { play }
import ./people
import ./turns

with scenarios

test "the host alone adds and removes computers, until the seats are full" {
  play(() => {
    (ann, bo, cy) = (joined("Ann"), joined("Bo"), joined("Cy"))
    id = ann.send(Server.lobby.create("COLD", :quick))
    adding = Server.lobby.add_computer(id)
    for _ in 0..2 { ann.send(adding) }
    [_, ember, flint] = copy seen_by(ann, id).players else panic("there are three")
    expect (ember.name, flint.name) == ("Ember", "Flint")
    expect [copy ember, flint].all(it => it.is_computer and it.is_ready and it.destination is none)

    bo.send(Server.lobby.join(id))
    expect refusal(bo, adding) == "Only the host can do that."
    expect refusal(bo, Server.lobby.remove(id, ember.id)) == "Only the host can do that."
    expect refusal(cy, adding) == "You aren't in that game."
    ann.send(Server.lobby.remove(id, ember.id))
    ann.send(adding)
    expect names_seen_by(ann, id) == ["Ann", "Flint", "Bo", "Ember"]

    // A screen that still shows the first Ember can't remove the second.
    ann.send(Server.lobby.remove(id, ember.id))
    for _ in 0..4 { ann.send(adding) }
    expect names_seen_by(ann, id)
      == ["Ann", "Flint", "Bo", "Ember", "Spark", "Cinder", "Blaze", "Ash"]
    expect refusal(ann, adding) == "All 8 seats are taken."
    expect refusal(cy, Server.lobby.join(id)) == "All 8 seats are taken."

    ann.send(Server.lobby.cancel(id))
    expect scenarios.stored_rows("destinations").is_empty()
  })
}

test "seven computers have the seven names, and each draws a fair word of its own" {
  play(() => {
    ann = joined("Ann")
    id = ann.send(Server.lobby.create("COLD", :quick))
    for _ in 0..7 { ann.send(Server.lobby.add_computer(id)) }
    expect names_seen_by(ann, id)[1..]
      == ["Ember", "Flint", "Spark", "Cinder", "Blaze", "Ash", "Coal"]
    ann.send(Server.lobby.pick(id, "WARM"))
    ann.send(Server.lobby.start(id))
    ann.send(Server.turns.call_off(id))
    drawn = seen_by(ann, id).players[1..].filter_map(player => player.destination)
    fair = draws.choices("COLD")
    expect drawn.count(word => fair.has(word)) == 7 and Set.of(drawn).size > 5
  })
}

test "no computer is added once the game has started" {
  play(() => {
    Friends { id, ann, .. } = playing()
    expect refusal(ann, Server.lobby.add_computer(id)) == "This game has already started."
  })
}

test "if computers and a person race for the last seat, one gets it" {
  play(() => {
    (ann, bo) = (joined("Ann"), joined("Bo"))
    id = ann.send(Server.lobby.create("COLD", :quick))
    for _ in 0..6 { ann.send(Server.lobby.add_computer(id)) }
    replies = simulate(only: [], () => {
      tasks.map_index(3, i => if i == 0 {
        bo.post_call(Server.lobby.join(id))
      } else {
        ann.post_call(Server.lobby.add_computer(id))
      })
    })

    expect replies.count(reply => reply.contains("seats are taken")) == 2
    expect names_seen_by(ann, id).size == 8
  })
}

test "a computer isn't among the people" {
  play(() => {
    ann = joined("Ann")
    ann.send(Server.lobby.add_computer(ann.send(Server.lobby.create("COLD", :quick))))
    listed = signed_in("admin").send(Server.people.list())
    expect listed.map(person => person.name).sorted() == ["Admin", "Ann"]
  })
}
