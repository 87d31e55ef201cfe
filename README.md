# Getting Warmer

A word ladder for three to eight rivals. Each picks a secret four-letter destination, and they take turns to change one letter of a common word. Every move announces who got warmer or colder, and the board keeps track of what that has given away. You win when your word is played, or by naming two rivals' words with your three guesses. NOTES.md has the rules in full.

    stet run --watch    # serves it at http://127.0.0.1:8081, and prints the mail that it would send
    stet test           # checks the code and runs its tests
    stet prove          # proves its claims

Create an account with the code that's printed, host a game, and send its link to two friends. To try it alone, use a separate browser profile for each player. Those commands need Node 22.15 or later.

## What's proved
For every mutation, including any that's added later:
- Every move changes exactly one letter, and no word comes twice. What's been played is never rewritten, and a finished game never changes.
- Only the player whose turn it is plays a word or puts one forward, and an unlisted word is played only by the host's ruling. Looking a word up in the list is only tested.
- Only you choose your destination. Once the game starts, no destination changes and nobody joins.
- Nobody has more than three guesses, or spends someone else's. A win by guessing takes right guesses at two different rivals.
- Only the host starts a game, calls it off or removes someone. A stranger can't change a game without joining its lobby.
- Nobody is skipped while they still have time, or bowed out by someone else.

For the functions that decide:
- Until a game is over, what the server sends for its screen doesn't depend on a rival's saved destination or guessed words, beyond what's been announced. That the other calls keep them too is only tested.
- Given everyone's destinations, a move's announcements are true, and its winners are just those whose word it is and who haven't bowed out.
- In the lobby, a destination is accepted just if it shares no position with the starting word.

## What's checked on every save
These look inside the secrets. They aren't proved, but a change that broke one wouldn't be saved: each announcement, each win by arrival and each verdict on a guess agrees with the saved destinations, and no saved destination shares a position with its starting word.

## What's only tested
The order of turns, passes and dead ends, the steps of a dispute, the first screen's lists and totals, and everything on the page, including the clues that it works out. The tests play whole games against a plain model, and try races, stale screens, lost replies, crashes and strangers.

Whoever runs the server can read the secrets on its disk. Nothing stops friends from telling each other their words, or one person from taking two seats with two accounts.

## Finding your way
- src/game.stet and its parts, src/game_*.stet, are one game as all of its players know it. src/game_view.stet is the query that shows one.
- src/state.stet has the tables and the rules for every change, src/access.stet says who may see what, and src/referee.stet makes the two changes that need other people's secrets.
- share/ has what both sides use. share/word_list.txt is about 2,200 common words, written for this app and not checked against a dictionary. You can add to it, in alphabetical order.
- site/ is the page, which starts in site/src/app.stet. It uses Stet's look, dialogs, toasts, avatars, icons, relative times and data table. It leaves out widgets/shortcuts, since its only keys are letters for a tile and not commands, and widgets/tooltips, since the chart's bars need only a plain title.
- Anyone can join, with a code that's mailed to their address, so a server with no mail settings starts but can't take new accounts. Admins give roles, and can demote or disable each other. Staff can invite members and disable them. Neither has any power in a game.
- After you change a saved type, run `stet accept`. `stet release` writes a release to out/.

## Putting it online
Stet's pages are experimental, and `stet doc KNOWN.pages` lists their known bugs.

For a hosting service, run `stet release --verify --target x86_64-linux-gnu` and then `stet deploy docker`, which adds a Dockerfile and out/backup. Ship everything in out/, and give it these settings. `stet doc DEPLOY BACKUPS` has the rest.
- HOST=0.0.0.0 serves other machines, and PORT is 8080 by default. HOSTS lists the names that people call it by, separated by commas, such as notes.example.com or a router's nas.lan or nas.fritz.box. The server refuses any other, apart from an address or a local name such as localhost.
- STET_BEHIND_PROXY=https says that a proxy in front of it handles TLS. With no proxy, as on a local network, set it to `none`. Passwords and cookies then travel unencrypted.
- DATA is the folder that it saves in, which has to be on a disk that lasts. After the first start, set DATA_THERE=1, so that it won't start empty if that disk is missing. Back it up with `out/backup --from FOLDER --to NEW_FOLDER`, and never with cp.
- ADMIN_EMAIL and ADMIN_PASSWORD add an admin. Use an address that's yours, since its mail can reset the password. If no admin can sign in, a new address adds another.
- SMTP is the mail relay's HOST:PORT, and SMTP_LOGIN is user:password@HOST if it needs a login. MAIL_FROM is the sender's address, and SITE_URL is where a mail's links lead.
