# Reviews

## 2027-01-09, at 9094d70
Three small bugs, all seen on the page. I found no lost data, leaked secret, wrong clue or winner, or panic.

### Bugs, worst first
1. **One player's name can turn everyone's announcements backwards.**
   - Input: Bo signs up as U+202E (right-to-left override) followed by "Bo". Sam hosts from COLD, and Bo and Cy join. They pick WARM, BAKE and MINT, and play BOLD, BALD, BALL and WALL.
   - Right answer: Cy can read who played WALL and who got colder, whatever that player is called. SPEC.md has the app announce that after each move.
   - What it did: in Chromium, Cy sees ".LLAW deyalp oB" and "redloc tog oB". The ladder has "Sam and remraw tog oB", so Sam's clue is garbled too. The tiles are right.
2. **Names that look the same aren't always told apart.**
   - Input: the same game, where the host is `Sam Lee` and the second player is `Sam  Lee`, with two spaces.
   - Right answer: "Sam Lee #1 got warmer" and "Sam Lee #2 got colder". NOTES.md says that players who share a name are shown with their place, and so is one called "You".
   - What it did: Cy sees "Sam Lee got warmer" beside "Sam Lee got colder", and two cards headed "Sam Lee". In a lobby, "Sam" followed by the invisible U+200E got no number beside "Sam", nor did "You" followed by U+00AD, and U+200E alone was taken as a name.
3. **A space before a word gets it refused, in three of the four word fields.**
   - Input: type " bake " as a destination, paste " bake" as a guess, or type " cold " under "Host a game".
   - Right answer: BAKE or COLD is taken, as it is by "Change the starting word". NOTES.md says "Case, and spaces around it, don't matter."
   - What it did: the field shows BAK or COL, and the form says "Enter a word of four letters, from A to Z." Those fields also drop a fifth letter with no message, so typing "brake" and sending it spent a guess on BRAK.

### For the owner to decide
README.md or NOTES.md names each of these gaps.
- **One rival's pick blocks a new starting word,** which is the open question in NOTES.md. Once Bo had picked MINT, Ann's change from BOLD to COLD was refused. He left and rejoined, as the refusal advises, and the seats went from Ann, Bo, Cy to Ann, Cy, Bo, though the ticket says that a change costs nobody their place. If Bo is away, Ann can only remove him, which bars him from that lobby, with no warning.
- **There's no quota.** One new account opened 3,000 lobbies in 14 seconds, and none was refused.
- **Spare accounts win a game.** Cy took two more seats, named their words, and won before the first move.
- **The secrecy proofs leave out the caller's own word,** which README.md now says. In a copy, I had a pick save its word where rivals are sent it, and every proof passed. So did src/access.tests, for that slip and for the same one in a guess: its scenes compare only at their end, after a later pick or guess has overwritten the word. A page test caught each slip (src/lobby.tests and src/computer_screens.tests). The committed program has no such leak.

### What I tried
- **The built server.** 60 games at once, of 3 to 8 seats, with disputes, dead ends and bowing out, and a kill every 25 seconds. Every announcement, and all 1,164 of the computers' steps, agreed with a separate model. 40 rounds of races between a new starting word, picks and new computers, between six guesses, and between rematches. A stranger's calls, a change repeated after a restart, and odd text as a word. A ladder of 1,737 moves, whose last took 4 ms, and which survived a kill.
- **The page.** Odd names, double clicks, lost and late calls, a third guess, a lapse, a hidden tab, going between two games, a rematch that's deleted, random clicks by three players, and a finished game of 300 moves on a phone.
- **Not tried:** data that an earlier release saved, a damaged data file, a real mail relay, and the staff's screens.

## 2027-01-09, second review, at e7f850d
One bug that stops a release, and three small ones on the page. I found no wrong clue or winner, leaked secret or panic, and no data lost in an upgrade. The code hasn't changed since the review above, so its bugs still stand.

### Bugs, worst first
1. **The app can't be released once it's made invitation-only, as README.md advises.**
   - Input: follow "Putting it online". Set `anyone_may_join` to false in share/joining.stet, change nothing else, and run `stet release --verify --target x86_64-linux-gnu`.
   - Right answer: a release in out/, as there is with the setting left alone. It's README.md's one remedy for having no quota on a server that strangers can reach.
   - What it did: "The release wasn't built", with 14 tests failed when the run stopped, such as src/access.tests:41. `stet test` fails too. A server from `stet build` does refuse to let strangers join, though a game's link still tells them to "Sign in or create an account".
   - README.md's other suggested edit can do the same. With just ORYX added to the word list, in order, three tests in src/stalls.tests failed and no release was built.
2. **In a word field, typing doesn't always go to the tile that's outlined.**
   - Input: in Chromium, by mouse or by touch, open a guess, type "min", press the first tile, and type "t".
   - Right answer: MINT, since the outline is on the empty fourth tile and is the only caret that's shown.
   - What it did: MITN. With "mint" typed, pressing the M and then Backspace deleted the I, which was neither the letter pressed nor the last. After the left arrow key, letters also go in ahead of the outline.
3. **A name can make an announcement say something false.** This is like bug 2 above, but these names are plain and unlike anyone else's.
   - Input: Ann hosts from COLD and picks WARM. Bo picks SHIP, Cy picks MINT, a player called `Nobody` picks TAKE, and one called `Bo and Cy` picks BAKE. Bo plays BOLD, and Cy plays TOLD.
   - Right answer: Ann can tell that one player got warmer each time, and that neither was Bo or Cy. SPEC.md has the app announce who did.
   - What it did: "Bo and Cy got warmer", and then "Nobody got warmer" beside "Bo and Cy got colder".
4. **A host's long name with no spaces pushes the lobby off a phone's screen.**
   - Input: a host whose name is their address, `christopher.featherstonehaugh@example.com`, on a screen 360 pixels wide. Names may have 100 characters.
   - Right answer: the name wraps, as it does in the list of players.
   - What it did: the lobby was 627 pixels wide, for its guests too, and "A new starting word" opened with its right side and its buttons off the screen. The invitation cut off the start of the name.

### For the owner to decide
- **One unconfirmed press bars a friend from a lobby, with no way back.** Bo left 0.8 seconds before Ann pressed the × beside his name. Cy's row had moved there, so Cy was removed and couldn't rejoin. Two presses 0.6 seconds apart removed both Bo and Cy. Quicker ones are caught.
- **Staff can lock their rivals out of a game,** though NOTES.md gives them no powers in one. An admin who was playing disabled both rivals' accounts. Bo's move was refused, and two minutes later the admin skipped him and played on.
- **Whoever opens the one rematch can keep another player from having any.** Bo opened it and removed Ann. Her own try was refused with "You'll find it among your games", and it wasn't there.

### What I tried
- **Earlier releases' data.** 420 games in every phase, saved by ae5055f, 1480525 or c19b1e7, or by each of those and 67dc81e in turn. After the upgrade every player's screen and lists had the same contents, and every game played to its end and opened a rematch.
- **Damaged data.** Each file cut short, emptied, removed or with a bit flipped, and two servers on one folder. It refused to start or lost nothing, except with a log cut in half after a kill. Then it started without the later games, and logged a warning.
- **Mail,** through a relay on this machine that refused, stalled or deferred some addresses, and with no relay. Other mail wasn't held up, and a deferred code came five minutes later.
- **Accounts and the staff's screens.** Joining from a game's link, invitations, changes of role, disabling, and staff acting on an admin or on an address that's in use. The log had no game's id or destination.
- **The page, in Chromium on the built server.** A covered word across a slow reload and two tabs, Back after signing out, a session that ends mid-guess, a turn that arrives mid-guess, the keyboard, mangled links, and Arabic and Hebrew names.
- **A ladder of 8,000 moves,** mostly unlisted words, with a kill after each thousand. The moves that I timed took up to 75 ms, and a restart up to 4 seconds.
- **Not tried:** `stet deploy docker`, out/backup and the extra check of `--verify`, which need tools that this copy of Stet lacks. Nor a relay with TLS or a login, or any browser but Chromium.
