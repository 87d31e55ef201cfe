// Starts the server, which embeds the built page. Its settings are HOST, PORT, HOSTS, DATA,
// STET_BEHIND_PROXY, ADMIN_EMAIL, ADMIN_PASSWORD and those in mail_settings.stet.

import cores
import settings
import system
import server/backend
import server/built_page
import server/compression
import server/config
import server/earlier_pages
import server/http
import server/private_rows
import server/saved_state
import ./access
import ./computer_turns
import ./disputes
import ./guesses
import ./lobby
import ./people
import ./referee
import ./routes
import ./secrecy
import ./state { database }
import ./turns

// These are the only ways to read a saved secret. Each call about a game also needs a proof in
// secrecy*.stet, and secrecy.tests fails if it has none.
claim never uses private_rows.read_as except [
  access.computers_secrets,
  access.destination,
  access.guessed_words,
  referee.judge_guess,
  referee.play_word,
  state.State.rules,
]

// Any other code could wrap a guess as a row, and compare that with the saved one for free.
claim never uses private_rows.Private.new except [guesses.spend, lobby.save_destination]

claim never uses lobby.save_destination except [
  lobby.NewComputer.save,
  lobby.draw_for_computers,
  lobby.pick,
]

claim never uses lobby.draw_for_computers except [lobby.NewStart.save, lobby.Rematch.save]

// Any other caller could put questions to the referee for free, on a copy of the rows. These have
// their proofs in secrecy_refereed.stet and secrecy_computers.stet.
claim never uses referee.judge_guess except [guesses.spend]
claim never uses guesses.spend except [computer_turns.act, guesses.make]
claim never uses referee.play_word except [computer_turns.act, disputes.allow, turns.move]

// So no call can read a computer's secrets, or act for one.
claim never uses access.computers_secrets except [computer_turns.act]
claim never uses access.computer_in_turn except [computer_turns.run]
claim never uses computer_turns.act except [computer_turns.run]

fn main() {
  system.private_file_modes()  // so that this machine's other users can't read what it saves
  host = settings.host("HOST") else "127.0.0.1"
  port = settings.port("PORT") else 8080
  routes.config().validate(host)  // so that a bad setting stops it before it upgrades the data
  var page = built_page.load()
  with saved_state.Store = database.open(state.store_options) {
    // After a deploy, a returning visitor then downloads only what has changed in the scripts.
    earlier_pages.remember(edit page, database.upload_folder().path)
    people.add_first_admin()

    // Up to four cores serve requests. They share what's provided above, and each has its own
    // copy of anything that's created inside this call (stet doc SERVICE.cores).
    cores.each(config.core_count(port), _ => {
      http.serve(
        host,
        port,
        routes.config(),
        routes.identify,
        backend.error_response,
        store: database.upkeep(),
        router => {
          routes.add(edit router)

          router.public_page("GET /*", page)
          router.health("/healthz", () => true)
        },
        order: compression.Gzipped(),
      )
    })
  }
}
