import test_server { TestRequest, TestResponse }
import test_tabs { open_tab }

// A real server only has such a game if its word list has grown since the ruling. It's Bo's turn at
// ENVZ, and Ann has rejected ENVY, which is the one listed word that could follow.
const game_json = `
  {
    "id": "g", "start": "ENVZ", "pace": "quick", "my_seat": 1, "rungs": [],
    "phase": {"playing": {"seat": 1, "began": "2027-03-01T09:00:00Z", "stuck": []}},
    "remarks": [{"seat": 0, "event": {"rejected": "ENVY"}, "after_rungs": 0}],
    "players": [
      {"id": "a", "seat": 0, "name": "Ann", "is_ready": true, "has_bowed_out": false, "guesses": []},
      {"id": "b", "seat": 1, "name": "Bo", "is_ready": true, "has_bowed_out": false, "guesses": []},
      {"id": "c", "seat": 2, "name": "Cy", "is_ready": true, "has_bowed_out": false, "guesses": []}
    ]
  }
  `

type OneGame {}

OneGame is Server {
  fn handle(edit self, request: TestRequest) -> TestResponse? {
    body: Str = match request.path.cut('?').0 {
      "/_calls/game_view/get" => game_json
      "/_calls/lobby/invitation" => "null"
      "/_calls/account/my_name" => `"Bo"`
      "/_calls/turns/server_time" => `"2027-03-01T09:00:00Z"`
      else => return none
    }

    TestResponse { status: 200, body, headers: [("content-type", "application/json")] }
  }
}

test "Pass is offered if the only listed word was rejected" with test_tabs, Server = OneGame {} {
  tab = open_tab("/games/g")
  expect tab.is_visible("Your turn")
  expect tab.is_visible("Pass") and not tab.is_visible("Show me some words")
}
