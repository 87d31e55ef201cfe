import server/access_test { Customer }
import server/scenarios { TestClient, anonymous, wait }
import server/two_worlds
import ./account { joined, signed_in }
import ./friends { Friends, in_lobby, playing, seen_by }
import ./main { play }
import ./people { invited }
import ./lobby
import ./turns
import ./guesses
import ./disputes

// This fails if a user can see or change what's another's, or use what's only for staff. It finds
// each export by itself. What the app is meant to share is listed here.
test "each route keeps users apart" with scenarios {
  set_time_limit(5m)
  access_test.run(play, set_up_users, [
    :shared("/_calls/account/join"),
    :shared("/_calls/reset/*"),
    // A lobby's link is meant to work for whoever has it.
    :shared("/_calls/lobby/invitation"),
    :shared("/_calls/lobby/join"),
  ])
}

// The test above lets a `:shared` route send anything. The next ones play a scene twice, changing
// only a secret, and fail if any route then sends an outsider something different.
test "only staff can tell what a member's email address is" with scenarios {
  set_time_limit(5m)
  two_worlds.run(play, worlds => {
    (admin, (bo, _)) = (signed_in("admin"), invited("bo"))
    _ = worlds.secretly_either(
      owner: admin,
      outsiders: [bo, anonymous()],
      () => admin.post_call(Server.people.invite("Ann", "ann@example.com", :member)),
      () => admin.post_call(Server.people.invite("Ann", "amy@example.com", :member)),
    )
  })
}

test "nobody can tell which destination a rival has picked" with scenarios {
  set_time_limit(5m)
  is_started = each(false, true)

  // From a lobby, the test would start the game itself and then guess right, which is meant to
  // tell. So there the scene sends the only guess.
  meant_to_tell: List<Str> = if is_started { [] } else { ["POST /_calls/guesses/make"] }
  two_worlds.run(play, except: meant_to_tell, worlds => {
    Friends { id, ann, bo, cy } = in_lobby()
    _ = worlds.secretly_either(
      owner: bo,
      outsiders: [ann, cy, signed_in("admin")],
      () => bo.post_call(Server.lobby.pick(id, "bake")),
      () => bo.post_call(Server.lobby.pick(id, "warm")),
    )

    ann.send(Server.lobby.change_start(id, "cold"))  // A different word would clear the secret.

    // Ann's word is the same as Bo's in one world, and she mustn't be able to tell.
    ann.send(Server.lobby.pick(id, "warm"))
    cy.send(Server.lobby.pick(id, "mint"))
    _ = ann.post_call(Server.guesses.make(id, 1, "bake"))
    if not is_started { return }

    // These moves are no nearer to either of Bo's words.
    ann.send(Server.lobby.start(id))
    bo.send(Server.turns.move(id, "COLD", "COLT"))
    cy.send(Server.turns.move(id, "COLT", "MOLT"))
    ann.send(Server.turns.move(id, "MOLT", "MELT"))

    // A right guess is meant to tell, so his rivals spend theirs on near misses. After that, even
    // his own word has to be refused in the same way.
    for word in ["bare", "bare", "ward", "beak", "bake"] {
      _ = ann.post_call(Server.guesses.make(id, 1, word))
    }

    for (seat, word) in [
      (2, "bake"), (0, "bake"), (1, "warms"), (1, "mint"), (1, "cake"), (1, "warm"),
    ] {
      _ = cy.post_call(Server.guesses.make(id, seat, word))
    }

    // MERT and MEKT would each make Bo warmer in just one world, but neither is allowed.
    wait(2m)
    cy.send(Server.turns.skip(id, 1))
    cy.send(Server.turns.move(id, "MELT", "MERT"))
    cy.send(Server.disputes.take_back(id, "MERT"))
    cy.send(Server.turns.move(id, "MELT", "MEKT"))
    ann.send(Server.disputes.reject(id, "MEKT"))
    cy.send(Server.turns.move(id, "MELT", "MELZ"))
    ann.send(Server.disputes.allow(id, "MELZ"))
    expect ann.send(Server.turns.pass(id, "MELZ")) fails e and e.kind is :invalid

    // So would MERZ, which lapses.
    ann.send(Server.turns.move(id, "MELZ", "MERZ"))
    wait(2m)
    cy.send(Server.disputes.let_lapse(id, "MERZ"))
    ann.send(Server.turns.move(id, "MELZ", "MELD"))
    bo.send(Server.turns.move(id, "MELD", "MERD"))
    cy.send(Server.disputes.give_opinion(id, "MERD", false))
  })
}

test "a new starting word goes through alike, whether or not a rival's destination clashes with it"
    with scenarios {
  set_time_limit(5m)
  two_worlds.run(play, worlds => {
    Friends { id, ann, bo, cy } = in_lobby()
    ann.send(Server.lobby.add_computer(id))
    _ = worlds.secretly_either(
      owner: bo,
      outsiders: [ann, cy],
      () => bo.post_call(Server.lobby.pick(id, "bake")),
      () => bo.post_call(Server.lobby.pick(id, "mint")),
    )

    expect seen_by(bo, id).players[1].destination is not none
    ann.send(Server.lobby.change_start(id, "bold"))
  })
}

test "nobody can tell which word a rival has guessed" with scenarios {
  set_time_limit(5m)
  two_worlds.run(play, worlds => {
    Friends { id, ann, bo, cy } = playing()
    _ = worlds.secretly_either(
      owner: bo,
      outsiders: [ann, cy, signed_in("admin")],
      () => bo.post_call(Server.guesses.make(id, 2, "mist")),
      () => bo.post_call(Server.guesses.make(id, 2, "heat")),
    )

    _ = ann.send(Server.guesses.make(id, 2, "mist"))
  })
}

// List what a lower role may use after `except`, so that a route that's added later is refused too.
const only_for_admins = """
  /_calls/people/* except /_calls/people/list /_calls/people/invite /_calls/people/withdraw
  /_calls/people/set_disabled
  """

// This is called for each of two users, on one server. If the test can't make an export work, it
// prints a line to add here, and a release waits for that.
fn set_up_users(name: Str) -> Customer {
  (user, signed_out, admin) = (joined(name), joined("old-{name}"), signed_in("admin"))
  expect signed_out.post("/_calls/sign_out", "").status() == 204
  ((clerk, _), (leaver, leaver_id)) =
    (invited("clerk-{name}", :staff), invited("left-{name}", :staff))
  friends = [copy user, joined("bo-{name}"), joined("cy-{name}")]
  set_up_games(friends)
  Customer {
    people: friends,
    staff: [copy admin, copy clerk],  // They may see every user's data.
    staff_only: ["/_calls/people/*"],
    refused: [(signed_out, "/_calls/account/my_name"), (clerk, only_for_admins)],
    leavers: [(leaver, admin.new_call(Server.people.set_disabled(leaver_id, true)))],
  }
}

// The test can't guess at words, so this sends each call that needs one, or that needs a game to be
// at a certain point.
fn set_up_games(friends: [TestClient]) {
  [ann, bo, cy] = friends else panic("there are three")
  _ = ready_lobby(friends)
  ann.send(Server.lobby.change_start(ann.send(Server.lobby.create("bold", :quick)), "cold"))
  cy.send(Server.lobby.leave(ready_lobby(friends)))
  id = ready_lobby(friends)
  ann.send(Server.lobby.start(id))
  bo.send(Server.turns.move(id, "COLD", "CORD"))
  _ = cy.send(Server.guesses.make(id, 0, "heat"))
  bo.send(Server.disputes.take_back(in_dispute(friends), "WOLD"))
  cy.send(Server.disputes.give_opinion(in_dispute(friends), "WOLD", true))
  ann.send(Server.disputes.allow(in_dispute(friends), "WOLD"))
  ann.send(Server.disputes.reject(in_dispute(friends), "WOLD"))

  dead_end = ready_lobby(friends, start: "envy")
  ann.send(Server.lobby.start(dead_end))
  bo.send(Server.turns.pass(dead_end, "ENVY"))
  unruled = in_dispute(friends)
  wait(2m)
  cy.send(Server.disputes.let_lapse(unruled, "WOLD"))
  ann.send(Server.turns.skip(dead_end, 2))
  ann.send(Server.turns.pass(dead_end, "ENVY"))
  ann.send(Server.turns.call_off(in_dispute(friends)))
  _ = bo.send(Server.lobby.rematch(dead_end, "cold", :quick))
}

fn in_dispute(friends: [TestClient]) -> Text {
  id = ready_lobby(friends)
  friends[0].send(Server.lobby.start(id))
  friends[1].send(Server.turns.move(id, "COLD", "WOLD"))
  id
}

fn ready_lobby(friends: [TestClient], start: Str = "cold") -> Text {
  id = friends[0].send(Server.lobby.create(start, :quick))
  for friend in friends {
    friend.send(Server.lobby.join(id))
    friend.send(Server.lobby.pick(id, "warm"))
  }

  id
}
