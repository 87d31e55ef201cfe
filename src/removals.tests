// The host removes someone from the lobby's page.
import test_tabs { css }
import server/scenarios { becomes_true, wait }
import ./account { joined, joined_as }
import ./friends { Friends, in_lobby, names_seen_by, refusal }
import ./lobby
import ./main { play }

with scenarios, test_tabs

test "the host is asked before a person is removed, and not before a computer is" {
  play(() => {
    Friends { id, ann, cy, .. } = in_lobby()
    host = ann.open_tab("/games/{id}")
    host.click("Remove Cy")
    expect names_seen_by(ann, id) == ["Ann", "Bo", "Cy"]
    expect host.has_text(css("dialog"), "Remove Cy?")
    expect host.has_text(css("dialog"), "They won't be able to rejoin this lobby.")
    host.click("Cancel")
    expect names_seen_by(ann, id) == ["Ann", "Bo", "Cy"] and host.count(css("dialog")) == 0

    wait(1s)
    host.click("Remove Cy")
    host.click("Remove")
    expect names_seen_by(ann, id) == ["Ann", "Bo"]
    expect refusal(cy, Server.lobby.join(id)).starts_with("The host removed you")

    wait(1s)
    host.click("Add a computer")
    host.click("Remove Ember")
    expect names_seen_by(ann, id) == ["Ann", "Bo"] and host.count(css("dialog")) == 0
  })
}

test "if someone leaves while the host is asked about them, no answer removes or bars anyone" {
  play(() => {
    Friends { id, ann, bo, .. } = in_lobby()
    host = ann.open_tab("/games/{id}")
    host.click("Remove Bo")
    expect host.has_text(css("dialog"), "Remove Bo?")

    // She may answer before her page has heard. Once it has, the question goes.
    answer = each("Remove", "Cancel", "")
    host.set_network(:offline)
    bo.send(Server.lobby.leave(id))
    if answer != "" { host.click(answer) }
    host.set_network(:ok)
    wait(30s)
    expect host.texts(css(".players .name")) == ["Ann", "Cy"] and host.count(css("dialog")) == 0
    expect names_seen_by(ann, id) == ["Ann", "Cy"] and refusal(bo, Server.lobby.join(id)) == ""
  })
}

test "if a row moves up while the host is asked, the person who was named is the one removed" {
  play(() => {
    Friends { id, ann, bo, .. } = in_lobby()
    joined("Di").send(Server.lobby.join(id))
    host = ann.open_tab("/games/{id}")
    host.click("Remove Cy")
    bo.send(Server.lobby.leave(id))
    expect becomes_true(2s, () => host.count(css(".players li")) == 3)
    expect host.has_text(css("dialog"), "Remove Cy?")
    host.click("Remove")
    expect names_seen_by(ann, id) == ["Ann", "Di"]
  })
}

test "a double click asks once, and a long name fits the question on a phone" {
  set_time_limit(120s)
  play(() => {
    Friends { id, ann, .. } = in_lobby()
    name = "christopher.featherstonehaugh@example.com"
    joined_as("di", name).send(Server.lobby.join(id))
    host = ann.open_tab("/games/{id}")
    host.resize(360, 700)
    host.double_click("Remove {name}")
    expect not host.overflows_horizontally(css("html, dialog"))
    wait(1s)
    host.click("Cancel")
    expect names_seen_by(ann, id).size == 4 and host.count(css("dialog")) == 0
  })
}
