import test_tabs { css }
import unicode
import server/scenarios { anonymous }
import ../share/joining { anyone_may_join }
import ./account { signed_in }
import ./friends { Friends, in_lobby, names_seen_by, refusal }
import ./home
import ./lobby
import ./main { play }
import ./people

test "an announcement says which of two namesakes got warmer" with scenarios, test_tabs {
  play(() => {
    friends = in_lobby(called: ["Sam", "Sam", "Cy"])
    friends.pick_and_start("WARM", "BAKE", "MINT")
    friends.climb(["BOLD", "BALD", "BALL", "WALL"])
    tab = friends.cy.open_tab("/games/{friends.id}")
    expect tab.texts(css(".latest")) == ["Sam #2 played WALL. Sam #1 got warmer Sam #2 got colder"]
    expect tab.texts(css(".player h2")) == ["You", "Sam #1", "Sam #2"]
    expect tab.texts(css(".player .avatar")) == ["C", "S1", "S2"]
  })
}

test "namesakes are numbered by the seats as they are now" with scenarios {
  play(() => {
    Friends { id, bo: second_sam, cy, .. } = in_lobby(called: ["Sam", "Sam", "Cy"])
    second_sam.send(Server.lobby.leave(id))
    expect names_seen_by(cy, id) == ["Sam", "Cy"]
    second_sam.send(Server.lobby.join(id))
    expect names_seen_by(cy, id) == ["Sam #1", "Cy", "Sam #3"]
  })
}

test "whatever people are called, a game's screens tell them apart, and from the user"
    with scenarios {
  set_time_limit(120s)
  (bo_name, cy_name) = (each("Sam", " sam", "You", "Bo"), each("SAM", "Sam #1", "Sam #2", "Bo"))
  play(() => {
    Friends { id, ann, cy, .. } = in_lobby(called: ["Sam", bo_name, cy_name])
    shown = names_seen_by(ann, id)
    expect Set.of((shown + ["You"]).map(name => unicode.name_key(name))).size == 4
    for seat, name in ["Sam", bo_name, cy_name] { expect shown[seat].starts_with(name.trim()) }

    expect ann.send(Server.lobby.invitation(id))?.players == shown
    expect cy.send(Server.home.games())[0].rivals == shown[..2]
  })
}

// What Cy is told of the last of four moves.
fn announcement(ann_name: Str, bo_name: Str) -> List<Text> {
  friends = in_lobby(called: [ann_name, bo_name, "Cy"])
  friends.pick_and_start("WARM", "BAKE", "MINT")
  friends.climb(["BOLD", "BALD", "BALL", "WALL"])
  friends.cy.open_tab("/games/{friends.id}").texts(css(".latest .muted, .latest .shift"))
}

test "repeated spaces and invisible characters neither tell names apart nor affect an announcement"
    with scenarios, test_tabs {
  (ann_name, bo_name, ann, bo) = each(
    ("Sam Lee", "Sam  Lee", "Sam Lee #1", "Sam Lee #2"),
    ("Sam", "Sam\u{200e}", "Sam #1", "Sam #2"),
    ("Sam", "You\u{ad}", "Sam", "You #2"),
    ("Sam", "\u{202e}Bo", "Sam", "Bo"),
  )
  play(() => {
    expect announcement(ann_name, bo_name)
      == ["{bo} played WALL.", "{ann} got warmer", "{bo} got colder"]
  })
}

test "a new name with nothing visible is refused, whether they join or are invited" with scenarios {
  name = each("\u{200e}", " \u{200b} \u{3164}", "\u{2800}")
  play(() => {
    refused = "Enter a name that people can see."
    inviting = Server.people.invite(name, "di@example.com", :member)
    expect refusal(signed_in("admin"), inviting) == refused
    expect refusal(anonymous(), Server.account.join(name, "di@example.com", "a-password", none))
      == if anyone_may_join { refused } else { "You need an invitation to join." }
  })
}
