// Only the server's clock decides when a turn is late, so a device's own mustn't mislead its
// player.
import test_tabs { BrowserTab, css }
import server/scenarios { TestClient, host, move_clock, wait }
import ../share/setup { Pace }
import ./friends { Friends, playing, refusal }
import ./main { play }
import ./turns

with scenarios, test_tabs

// Opens a game on a device whose clock is that far ahead. It's put right by the next `wait`.
fn open_ahead(player: TestClient, game_id: Str, lead: Duration) -> BrowserTab {
  device = host("device")
  device.move_clock(lead)
  device.run_function(() => player.open_tab("/games/{game_id}"))
}

test "a device whose clock is slow doesn't promise time that its player hasn't got" {
  play(() => {
    Friends { id, bo, .. } = playing()
    wait(110s)
    expect open_ahead(bo, id, -90s).texts(css(".clock")) == ["0:10 left"]
  })
}

test "whatever a device's clock says, it offers a skip just when the server would take one" {
  (pace, limit) = each((Pace.quick, 2m), (Pace.relaxed, 24h))
  (lead, is_late) = (each(-48h, -20s, 20s, 48h), each(false, true))
  play(() => {
    Friends { id, cy, .. } = playing(pace: pace)
    move_clock(limit + (if is_late { 10s } else { -10s }))
    tab = open_ahead(cy, id, lead)
    expect tab.texts(css(".clock"))
      == [if is_late { "Time is up. Skip their turn" } else { "0:10 left" }]
    expect (refusal(cy, Server.turns.skip(id, 1)) == "") == is_late
  })
}

test "the clock goes on through an outage, and is right after a tab has been hidden" {
  play(() => {
    Friends { id, bo, .. } = playing()
    tab = bo.open_tab("/games/{id}")
    tab.set_network(:offline)
    wait(60.5s)
    expect tab.texts(css(".clock")) == ["1:00 left"]
    tab.set_network(:ok)
    tab.hide()
    move_clock(40s)
    tab.show()
    expect tab.texts(css(".clock")) == ["0:20 left"]
  })
}
