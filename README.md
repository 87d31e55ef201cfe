# Getting Warmer

Getting Warmer is a word game that friends play in their browsers, and this project is its server and its page. A game has three to eight players, and computers can fill the empty seats.

Each player secretly picks a four-letter word, their destination. They then take turns to change one letter of a word that they all share, which builds a ladder of words. After each move the app announces who got warmer or colder, meaning nearer to or farther from their destination, so every move gives a little away. You win when anyone plays your word, or when you name two rivals' words with your three guesses. SPEC.md is the owner's brief, and NOTES.md has the finer rules.

## Running it
You need Stet, and Node 22.15 or later. Run these from the project's top folder.

    stet run            # serves the app at http://127.0.0.1:8080, and prints the mail that it would send
    stet run --watch    # serves it at http://127.0.0.1:8081, and follows your edits
    stet test           # checks the code and runs its tests
    stet prove          # proves its claims

## A first game
In this game you play all three parts, Ann, Bo and Cy. Each needs a browser or a browser profile of their own, since the windows of one profile share a sign-in.

1. Run `stet run`, and leave it running.
2. In Ann's browser, open http://127.0.0.1:8080 and press **Create an account**. Enter `ann@example.com`, the name `Ann` and the password `warmer-and-warmer`, and press **Join**. No mail is sent, and the terminal prints it instead. Find the line with "Your code to join". Copy the code on the next line, which looks like `abcd-2345-efgh`, into **Code**, and press **Join** again.
3. Do the same in the other two browsers, for `Bo` at `bo@example.com` and `Cy` at `cy@example.com`.
4. As Ann, press **Host a game**, type `COLD` as the starting word, and press **Open the lobby**.
5. Open the lobby's address in Bo's browser and press **Take a seat**. Then do that in Cy's.
6. Have each type a secret destination and press **Pick this word**. Ann picks `WARM`, Bo picks `BAKE` and Cy picks `MINT`.
7. As Ann, press **Start the game**.
8. Play the four moves below. For each, the player presses the tile to change, then its new letter, and then **Play**. If a turn's two minutes run out, they can still move.

| Player | Tile | Letter | Word | What Cy reads |
|-|-|-|-|-|
| Bo | first | B | BOLD | Bo got warmer |
| Cy | second | A | BALD | Ann and Bo got warmer |
| Ann | fourth | E | BALE | Bo got warmer |
| Bo | third | K | BAKE | Bo wins! |

Bo's page says "You win!", and everyone now sees all three destinations. To play alone, host a game and press **Add a computer** twice.

## What's proved and what's only tested
A rule that's *proved* holds for every input, and `stet prove` fails if an edit breaks it. One that's *checked on every save* is tested by the server as it runs, which refuses to save a change that breaks it. One that's *only tested* holds in the cases that the tests try. A *mutation* is a call that changes what's saved.

### The rules in SPEC.md
- **A destination shares no position with the starting word, and is locked at the start.** Both are proved for every mutation, including any that's added later.
- **A destination is hidden from all rivals, including the host.** For the calls that exist today, it's proved that until the game is over, a saved destination reaches a rival only through the announcements and the verdicts on guesses. That your pick doesn't also put the word where rivals can see it is only tested.
- **Players take turns, and every move changes exactly one letter without repeating an earlier word.** This is proved for every mutation.
- **The host rules on disputed words.** It's proved for every mutation that a word that isn't in the app's list is played only by the host's ruling.
- **The app announces who got warmer or colder, counting only letters that match in the same position.** That each announcement agrees with the saved destinations is proved for today's calls, and is checked on every save. That the page shows it correctly is only tested.
- **You win when your word is reached.** That a move's winners are just those whose word it is, apart from any who have bowed out, is proved for today's calls, and is checked on every save.
- **You win by naming two rivals' words with your three guesses.** It's proved for every mutation that nobody has more than three, that right guesses at two different rivals end the game, and that a win by guessing takes those. That each verdict agrees with the rival's saved destination is proved for today's calls, and is checked on every save.

### What else is proved for every mutation
These also hold for any mutation that's added later.

Before the game:
- Only the host starts a game, calls it off, adds a computer or removes someone. The pace never changes.
- You seat no person but yourself, unless you host a rematch, and nobody changes places. A stranger can't change a game without joining its lobby.
- A person whom the host removes never gets a seat in that lobby again, and nobody else is barred from it.
- Only the host changes the starting word, and only in the lobby. That leaves everyone their seat and their place, clears every person's destination, and leaves no computer with one that shares a position with it.
- Only you choose your destination, and a computer's is saved as it's seated, and again only with a new starting word. Either can only be a listed word.
- You're ready just if your destination is saved. Nobody else removes it while you keep your seat, except with a new starting word.
- A game starts with at least three players, who all have a destination. After that, nobody joins.

Turns and guesses:
- Only the player whose turn it is plays a word or puts one forward. Turns go round the table in order, leaving out whoever has bowed out.
- Nobody is skipped while they still have time. A turn's clock starts with the turn, and starts again only if its word is rejected or lapses.
- You can pass only when no listed word can be played, and nobody else can bow you out.
- Nobody spends someone else's guess, or guesses after bowing out.

Disputes:
- Only the host allows or rejects a word. They reject their own only after a rival's say, and allow it only while someone backs it, which only a rival can do. Nobody gives or removes another's opinion.
- A listed word isn't disputed. A rejected word is never disputed or played again in that game, even if it's added to the list.
- Nobody loses a turn while their word waits for a ruling, unless they bow out. A dispute lasts until it's ruled on, lapses or is dropped by its player, or the game is over.
- A word lapses only once its turn's time is up. It then isn't played, and its player keeps the turn.
- No word is put forward once that time is up, after a lapse in the same turn, or if the host is the only person at the table.

Endings and the record:
- A game ends with no winner only if the host calls it off, one player or no person is left, or everyone left has lost a turn at a word with no listed way on. Nobody wins by arrival except through a new move.
- No move, guess, ruling, lapse, pass, skip or bowing out is erased or undone, and a finished game never changes. Each ruling, lapse, pass, skip and bowing out that's on record did happen.

Computers:
- Every rule that's proved for every mutation binds a computer too. It never hosts or bows out, and no game goes on without a person in the race.
- During play it only guesses, plays a listed word or passes, in its own turn and no sooner than two seconds into it.

### What else is proved for today's calls
- A move or a pass counts only if it names the word that the ladder is at.
- A new starting word gives each computer a fresh draw, which doesn't depend on its last word. A refused change, or giving the word that it already is, changes nothing.
- The page sends a person's removal only after the host has said yes to a question that was asked for that player. That the question names them is only tested.
- A game's screen is sent just to its players, and its invitation just until it starts.
- Until a game is over, its screen takes nothing from a rival's saved secrets, which are their destination and the words that they've guessed. Invitations and the first screen's lists never do.
- A guess tells you only whether it's right, and only if it's spent. A refusal or a near miss tells you nothing more about a rival's secrets.
- The reply to a move or a ruling doesn't depend on a rival's secrets. Nor does what's saved, unless the word is played. The referee, in src/referee.stet, then saves just the move, its announcement, and the next turn or the winners.
- Every other call that changes a game replies and saves the same, whatever a rival's secrets are.
- No caller is given a computer's seat, whatever their id, and only the job that takes its turns can act for one.
- The word that a computer plays or guesses, whose word it guesses at, and whether it passes don't depend on any other player's destination or guessed words, beyond what's been announced.

A server that refused everything would keep most of those rules. So it's also proved that:
- A game accepts each fair destination, start, pass, lapse, skip and bowing out.
- One rival can end a late turn without the host, within another turn's time.
- A lobby accepts a different starting word whoever is ready, and remembers the last one.
- Three seconds into its turn a computer's step is never refused, and it either ends that turn or spends one of its three guesses.

### What else is checked on every save
Each guess has one saved word, which is never rewritten. A new name has something visible.

### What's only tested
- Which guess or move a computer chooses is compared with a plain model. That its destination is drawn at random, from the words with five ways in, is only tested, and so is the order of its names.
- That the same guess can't be made twice, that a game has one rematch, and that players whose names look the same are told apart are only tested. So are accounts, and the first screen's lists and totals.
- Everything on the page is only tested, apart from the rule on removals above. That includes the clues that it works out, its countdown, and that a word field sends just what was typed. The tests of layout and of a word field's caret need Chromium.

src/state*.tests break each of the store's rules on purpose, and src/first_game.tests plays the game above. Other tests play whole games against a plain model, with disputes, lapses, passes, dead ends and steps out of turn. They also play scenes twice with different secrets, and try races, stale screens, wrong clocks, lost replies, crashes and strangers.

### Where the proofs stop
- Secrecy is proved of words that are already saved. That your own pick or guess, or a computer's, doesn't also put the word where rivals can see it is only tested.
- That a call goes through from end to end is only tested, including that it uses the very word that you typed. So is that a computer's step is run in time and doesn't panic.
- That a game's screen matches the saved game, and reveals every word once it's over, is only tested.
- The rules are about changes, and not about rows that an earlier release saved. Those may have unlisted destinations, which are tested to play on. When the server starts, it checks that ready players have destinations, and it checks each game against `Game`'s claims as it reads it.
- "Listed" means in this build's word list.
- A new call needs a secrecy proof of its own, in src/secrecy*.stet. src/secrecy.tests fails if it has none, but someone has to check that the proof says as much as the others do. Routes that aren't about a game, such as those for accounts, are listed there and have no such proof.
- The secrecy proofs leave out timing, logs, and the 500 from a panic or a broken rule.
- All the proofs trust Stet's store and its sign-in, and take the server's clock to be right.

## Limits
Fair play:
- Whoever runs the server can read the secrets on its disk.
- Nothing stops friends from telling each other their words, or one person from taking two seats with two accounts.
- Staff who are playing can disable a rival's account, and so stop them moving.

Games and the page:
- Whoever is removed from a rematch can't host another while it exists, and is wrongly told that it's among their games.
- No mail says that a turn or a ruling is waiting.
- The word list has about 2,200 common words, which were written for this app and not checked against a dictionary.
- A host's long name with no spaces can push the lobby off a phone's screen.
- Stet's pages are experimental, and `stet doc KNOWN.pages` lists their known bugs.

The server:
- There's no quota on games or on a ladder's length. Anyone with an email address can join, one account can open about 100,000 lobbies a day, which is about 50 MB, and finished games are kept for good, in memory and on disk.
- Each step of a computer's takes about 1.5 ms, while other changes wait. So with over 2,000 games waiting on computers at once, some would be late.
- Joining takes a code that's mailed, so a released server with no mail settings starts but can't take new accounts.

Players are numbered if their names differ only in case, repeated spaces or invisible characters. Names can still confuse in other ways:
- Different characters can look alike, such as a Latin and a Cyrillic "a", "I" and "l", or full-width letters. Names also count as different if they differ by an accent, a full stop or a single space, as "Sam Lee" and "SamLee" do.
- A name can read as part of a sentence, as "Nobody" and "Bo and Cy" do. A rival can be called "The computer" in the head-to-head table, which numbers nobody.
- A name in a right-to-left script can change places with its number, or with a neighbor in the same script.
- A font can draw a blank or a box for a character that Unicode counts as visible.

## Finding your way
- src/game.stet and its parts, src/game_*.stet, are one game as all of its players know it. src/game_view.stet is the query that shows one.
- src/lobby.stet, src/turns.stet, src/disputes.stet and src/guesses.stet have the calls that change a game. src/access.stet says who may see what, and src/referee.stet makes the two changes that need other people's secrets.
- src/state.stet has the tables, and `State.rules`, which every change has to pass. Each subject's rules are in a part, such as src/state_turns.stet, with their tests beside it. What they ask of a game is spelled out in the matching src/rules_*.stet.
- src/secrecy.stet and its parts prove that no call gives a secret away.
- src/computer.stet chooses what a computer does, from a game and its own secrets. src/computer_turns.stet is the job that does it, one guess, move or pass to a change, and src/draws.stet draws its destination.
- src/legible.stet says how a name is shown and compared, and src/seat_names.stet numbers namesakes.
- share/ has what both sides use, including the word list.
- site/ is the page, which starts in site/src/app.stet. It uses Stet's look, dialogs, toasts, avatars, icons, relative times and data table. It leaves out widgets/shortcuts, since its only keys are letters for a tile and not commands, and widgets/tooltips, since the chart's bars need only a plain title.
- Admins give roles, and can demote or disable each other. Staff can invite members and disable them. Neither role has any power in a game itself.
- After you change a saved type, run `stet accept`. `stet release` writes a release to out/. slow/readme_edits.sh checks that it still does for an invitation-only app, and with a word added. That takes minutes, so run it by hand.

## Adding words
You can add to share/word_list.txt, in capitals and in alphabetical order. The app and its saved games need no other change, but the tests play with the real list, and a release needs them to pass. So run `stet test`. A word such as ORYX changes nothing, but with some you'll have to edit the tests that fail:
- **One that a test uses as an unlisted word,** such as WOLD, WARK or ZARF. Give those tests another that's unlisted, and is one change from the same word.
- **One that's a change away from a word whose neighbors a test counts,** as QUIN is from QUIZ, or from the dead end ENVY. Update the count or the list, or choose another dead end.
- **One that gives a computer another move, or fits the clues that it was sure of,** as MILT does. Work the scene's moves out again, by the rules in NOTES.md.

## Putting it online
Read "Limits" first, since anyone can join and there's no quota. If strangers can reach the server, set `anyone_may_join` to false in share/joining.stet, so that staff invite everyone. That needs no other change, and the release runs the same proofs and tests. Set ADMIN_EMAIL and ADMIN_PASSWORD, so that someone can send the first invitations.

For a hosting service, run `stet release --verify --target x86_64-linux-gnu` and then `stet deploy docker`, which adds a Dockerfile and out/backup. Ship everything in out/, and give it these settings. `stet doc DEPLOY BACKUPS` has the rest.
- HOST=0.0.0.0 serves other machines, and PORT is 8080 by default. HOSTS lists the names that people call it by, separated by commas, such as notes.example.com or a router's nas.lan or nas.fritz.box. The server refuses any other, apart from an address or a local name such as localhost.
- STET_BEHIND_PROXY=https says that a proxy in front of it handles TLS. With no proxy, as on a local network, set it to `none`. Passwords and cookies then travel unencrypted.
- DATA is the folder that it saves in, which has to be on a disk that lasts. After the first start, set DATA_THERE=1, so that it won't start empty if that disk is missing. Back it up with `out/backup --from FOLDER --to NEW_FOLDER`, and never with cp.
- ADMIN_EMAIL and ADMIN_PASSWORD add an admin. Use an address that's yours, since its mail can reset the password. If no admin can sign in, a new address adds another.
- SMTP is the mail relay's HOST:PORT, and SMTP_LOGIN is user:password@HOST if it needs a login. MAIL_FROM is the sender's address, and SITE_URL is where a mail's links lead.
