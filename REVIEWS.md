# Reviews

## 2027-01-09, at 9094d70
Three small bugs, all seen on the page. I found no lost data, leaked secret, wrong clue or winner, or panic.

### Bugs, worst first
1. **One player's name can turn everyone's announcements backwards.**
   - Input: Bo signs up as U+202E (right-to-left override) followed by "Bo". Sam hosts from COLD, and Bo and Cy join. They pick WARM, BAKE and MINT, and play BOLD, BALD, BALL and WALL.
   - Right answer: Cy can read who played WALL and who got colder, whatever that player is called. SPEC.md has the app announce that after each move.
   - What it did: in Chromium, Cy sees ".LLAW deyalp oB" and "redloc tog oB". The ladder has "Sam and remraw tog oB", so Sam's clue is garbled too. The tiles are right.
2. **Names that look the same aren't always told apart.**
   - Input: the same game, where the host is `Sam Lee` and the second player is `Sam  Lee`, with two spaces.
   - Right answer: "Sam Lee #1 got warmer" and "Sam Lee #2 got colder". NOTES.md says that players who share a name are shown with their place, and so is one called "You".
   - What it did: Cy sees "Sam Lee got warmer" beside "Sam Lee got colder", and two cards headed "Sam Lee". In a lobby, "Sam" followed by the invisible U+200E got no number beside "Sam", nor did "You" followed by U+00AD, and U+200E alone was taken as a name.
3. **A space before a word gets it refused, in three of the four word fields.**
   - Input: type " bake " as a destination, paste " bake" as a guess, or type " cold " under "Host a game".
   - Right answer: BAKE or COLD is taken, as it is by "Change the starting word". NOTES.md says "Case, and spaces around it, don't matter."
   - What it did: the field shows BAK or COL, and the form says "Enter a word of four letters, from A to Z." Those fields also drop a fifth letter with no message, so typing "brake" and sending it spent a guess on BRAK.

### For the owner to decide
README.md or NOTES.md names each of these gaps.
- **One rival's pick blocks a new starting word,** which is the open question in NOTES.md. Once Bo had picked MINT, Ann's change from BOLD to COLD was refused. He left and rejoined, as the refusal advises, and the seats went from Ann, Bo, Cy to Ann, Cy, Bo, though the ticket says that a change costs nobody their place. If Bo is away, Ann can only remove him, which bars him from that lobby, with no warning.
- **There's no quota.** One new account opened 3,000 lobbies in 14 seconds, and none was refused.
- **Spare accounts win a game.** Cy took two more seats, named their words, and won before the first move.
- **The secrecy proofs leave out the caller's own word,** which README.md now says. In a copy, I had a pick save its word where rivals are sent it, and every proof passed. So did src/access.tests, for that slip and for the same one in a guess: its scenes compare only at their end, after a later pick or guess has overwritten the word. A page test caught each slip (src/lobby.tests and src/computer_screens.tests). The committed program has no such leak.

### What I tried
- **The built server.** 60 games at once, of 3 to 8 seats, with disputes, dead ends and bowing out, and a kill every 25 seconds. Every announcement, and all 1,164 of the computers' steps, agreed with a separate model. 40 rounds of races between a new starting word, picks and new computers, between six guesses, and between rematches. A stranger's calls, a change repeated after a restart, and odd text as a word. A ladder of 1,737 moves, whose last took 4 ms, and which survived a kill.
- **The page.** Odd names, double clicks, lost and late calls, a third guess, a lapse, a hidden tab, going between two games, a rematch that's deleted, random clicks by three players, and a finished game of 300 moves on a phone.
- **Not tried:** data that an earlier release saved, a damaged data file, a real mail relay, and the staff's screens.
