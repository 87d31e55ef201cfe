// A secrecy proof names the call that it's about, so a new call isn't covered until it has its own.
// This fails for any route that the server has, unless a proof makes that call or it's listed here.
import server/scenarios { served_routes }
import ./main { play }

const queries_source: Str = embed "secrecy.stet"
const refereed_source: Str = embed "secrecy_refereed.stet"
const silent_source: Str = embed "secrecy_silent.stet"

// None of these is about a game. Name each in full, so that a new one beside it isn't let off.
const needing_no_proof = """
  /* /assets/* /healthz /_calls/live /_calls/session /_calls/sign_out /_calls/turns/server_time
  /_calls/account/change_password /_calls/account/is_admin /_calls/account/is_staff
  /_calls/account/join /_calls/account/my_name /_calls/account/sign_in
  /_calls/people/invite /_calls/people/list /_calls/people/set_disabled /_calls/people/set_role
  /_calls/people/withdraw /_calls/reset/send_link /_calls/reset/set_password
  """

// Whether a function that claims its result makes the call that's served at `path`. If the layout
// of the source changes so that this can't find a call, the test below fails.
fn has_proof(source: Str, path: Str) -> Bool {
  call = (path.strip_prefix("/_calls/") else return false).replace("/", ".")
  var is_public = false, is_claimed = false
  for line in source.lines() {
    code = line.cut_text("//").0
    if code.starts_with("pub fn ") { is_public = true }
    if code == "  claim result" { is_claimed = is_public }
    if code == "}" { (is_public, is_claimed) = (false, false) }
    if is_claimed and code.contains(" {call}(") { return true }
  }

  false
}

test "every call about a game has a secrecy proof" with scenarios {
  play(() => {
    source = queries_source + refereed_source + silent_source
    paths = served_routes().map(route => route.1)
    let_off = needing_no_proof.words().list()
    without_a_proof = paths.filter(path => not has_proof(source, path) and not let_off.has(path))
    expect without_a_proof == []
    for path in let_off { expect paths.has(path) }
  })
}

test "it takes a proof of that very call, and not a mention of it" {
  proof_text = "pub fn peeking() -> Bool \{\n  claim result\n\n  guesses.peek(user)\n}\n"
  path = "/_calls/guesses/peek"
  expect has_proof(proof_text, path) and not has_proof(proof_text, "/_calls/guesses/pee")
  for (part, slip) in [
    ("pub fn", "fn"),
    ("claim result", "tested claim result"),
    ("claim result", "// claim result"),
    ("guesses.peek", "// guesses.peek"),
    ("guesses.peek", "more_guesses.peek"),
    ("\n\n", "\n}\n"),
  ] {
    expect not has_proof(proof_text.replace(part, slip), path)
  }
}
