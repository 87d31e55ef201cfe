// Only the server's clock decides when a turn is late, so a device's own mustn't mislead its
// player.
import test_tabs { BrowserTab, css }
import server/scenarios { TestClient, host, wait }
import ./friends { Friends, playing }
import ./main { play }

with scenarios, test_tabs

// Opens a game on a device whose clock is that far ahead. It's put right by the next `wait`.
fn open_ahead(player: TestClient, game_id: Str, lead: Duration) -> BrowserTab {
  device = host("device")
  device.move_clock(lead)
  device.run_function(() => player.open_tab("/games/{game_id}"))
}

test "a device whose clock is slow doesn't promise time that its player hasn't got" {
  play(() => {
    Friends { id, bo, .. } = playing()
    wait(110s)
    expect open_ahead(bo, id, -90s).texts(css(".clock")) == ["0:10 left"]
  })
}
