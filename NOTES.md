# Notes

## Rules that always hold
Who may see and do what:
- A visitor sees only how to play, and the forms to sign in and join. If the app is invitation-only, no page offers to create an account.
- Anyone who is signed in can host a game. Until it starts, whoever has its link can see the starting word and who has joined, and can join, even if they left by choice before.
- Once a game has started, nobody joins, and only its players can see it or change it. Staff and admins look after accounts, and have no powers in a game.
- Only the host starts a game, rules on a disputed word, adds a computer or calls the game off. The pace never changes.
- Only the host removes someone, and only from a lobby. The page first asks about a person by name, says that they won't be able to rejoin, and removes nobody but the one who was confirmed. That person is barred from that lobby alone, and its link tells them so. If they leave while the host is being asked, the question goes, and they aren't barred. A computer is removed at once, which bars nothing.

Destinations and the starting word:
- Nobody else, not even the host, sees your destination or the words that you guessed until the game is over. They learn only what the announcements and their guesses tell them.
- Only you choose your destination, which you can change until the game starts and never after. It's a listed word, and shares no position with the starting word. One that an earlier release saved may be unlisted, and stays good.
- A player is ready just if their destination is saved. Nobody else removes it while they keep their seat, except by changing the starting word.
- Only the host changes the starting word, in any lobby and as often as they like, but never once the game has started. A change clears every person's destination, even one that would still do, and each computer draws again and stays ready. It costs nobody their seat or their place, and tells nobody anything about another's destination. If any person has picked, the form warns the host first. Afterwards the lobby says what the word last was, and asks whoever isn't ready, even someone who joined since, to pick for the new one. An earlier starting word isn't on the ladder, so it can be played. A refused change, or giving the word that it already is, changes nothing.

Play:
- Only the player whose turn it is can put a word forward.
- Every move changes exactly one letter, and never repeats an earlier word, including the starting word.
- Every move says truly who got warmer and who got colder. Warmth counts only letters that match in the same position.
- Nobody is skipped while they still have time. Nobody loses a turn while their word waits for a ruling, and an absent host can't stop a game.
- A word is disputed just if it isn't listed, and it reveals nothing unless the host allows it. A rejected word is never played in that game, even if it's added to the list later.
- Rivals can back a disputed word or object to it, and nobody gives another's opinion. The host has the last word on a rival's. They can allow their own only while at least one rival backs it, and can reject it only once a rival has had their say.
- Nobody gets more than three guesses, or spends someone else's. A guess is never spent on a word other than the one that was typed.
- You win when your word is reached, whoever played it, or when you've named two different rivals' words. There's no other way to win.
- A game ends with no winner only if it's called off, deserted, or everyone is stuck at a dead end.
- What's been played is never rewritten, including rulings, lapses, passes, skips and bowing out. A finished game never changes.

Computers:
- A computer knows only what a person in its seat would. Others' destinations and guessed words, even another computer's, affect what it does only through what's announced.
- Every rule on destinations, moves, guesses and winning binds a computer too.
- Nobody can predict its destination. That's drawn as it's seated, so it's ready at once, and again only for a new starting word.
- No game is left waiting on a computer.
- A computer never hosts, bows out, skips anyone, lets a word lapse, puts an unlisted word forward or has a say on one. It guesses only in its own turn.
- A computer isn't an account. Nobody can sign in as one or act for one, and staff don't see it among the people.

## Other rules
Names and words:
- Players whose names look the same are shown with their place at the table, as in "Sam #2", whether they're people or computers. So is a name that has a # or is "You". Case, repeated spaces and invisible characters count for nothing in that comparison. The head-to-head table has a row for each namesake, with no number.
- Every screen shows a name with single spaces, and without the invisible characters that could affect the words around it. A saved name with nothing visible is shown in a game as its place alone, as in "#2", and is blank elsewhere.
- A word has only the letters A to Z. Case, and spaces around it, don't matter, typed or pasted. One that's too long, or has a space inside, is refused and costs nothing. A starting word or a guess needn't be listed.
- In a word field a letter goes at the end, and Backspace removes the last along with any spaces after it, wherever the field was pressed. If the whole word is selected, as by Ctrl+A or a double click, every tile is outlined and typing replaces it.
- Two players may pick the same destination, since a refusal would give it away. If it's reached, they both win. A pick that's refused leaves the earlier one as it was.

Turns, disputes and guesses:
- Turns go in the order of joining. The host, who chose the starting word, plays too, and goes last.
- A turn lasts two minutes or a day, as the host chose, by the server's clock. After that any rival may skip it, unless its word is waiting. Until one does, its player can still play a listed word or pass at a dead end.
- A player can take their disputed word back until the host rules. If the host rejects it, they keep the turn, with a fresh clock.
- Once a turn's time is up, any player may let its waiting word lapse, and until one does the host can still rule. That isn't a rejection, so the word may be tried in a later turn, and the ladder records that it got no ruling in time. Its player keeps the turn, with a fresh clock.
- When the host is the only person at the table, their unlisted word is refused at once, and they keep the turn. Someone who has bowed out is still at the table, since they can back a word.
- The ladder is at a dead end when each listed word that could follow has been used or rejected. If everyone in turn passes or is skipped there, nobody wins.
- You may guess at any time during play, without using your turn. Everyone sees whose word you tried and whether you were right, but not the word. You can't guess at a word that you've already named, or make the same guess twice, and neither costs a guess.

Endings:
- Someone who bows out takes no more turns or guesses, and can't win. Their word still gives clues, and can still be named. They can still skip a late turn, let a word lapse and have their say on a word, and a host who bows out still rules. The game is deserted, and nobody wins, once one player is left in the race, or no person is, however many computers remain.
- The host may call a game off, even one that they're losing. It then has no winner, and its words are revealed. One that hadn't started is deleted.
- Any player of a finished game can host its one rematch, which seats the same people in a new lobby, and the same computers, ready, with fresh destinations.
- Your record against a rival counts every finished game that you both played, apart from those that were called off. Computers share one row, "The computer", which counts a game once, and a win for them if any of them won.

How computers join and play:
- The host can add one until the game starts or its seats are full, and a lobby that's short of players offers them to its host. It takes the next seat, and the first of these names that no computer there has: Ember, Flint, Spark, Cinder, Blaze, Ash, Coal.
- The lobby, the invitation and its card mark it as a computer. A person with its name never gets that mark.
- Its destination is drawn at random from the listed words that share no position with the starting word and have at least five listed words one change away.
- It takes each turn once, two to five seconds after it begins, at either pace and even if nobody has the page open. If the server was stopped, it acts within five seconds of the restart. If its turn ran out meanwhile, a person may skip it until it does.
- It's sure of a rival's word when exactly one listed word fits the starting word and all that has been announced about that rival. That includes the verdicts on its own guesses, so it's no longer sure of a word that missed, as one can at an unlisted destination.
- In its turn it first guesses each word that it's sure of, in order of joining and so the host's first, as far as the rules on guesses allow. Then it plays its own destination if it can, even if a rival shares it.
- Otherwise it plays the listed word that leaves the fewest moves to its destination, through listed words that could still be played. It leaves out any word that it's sure would make a rival win, unless it has no other, and a rival who has bowed out can't win. Such a word still counts as part of a way there. Among equals, or if none has a way there, it takes the first in alphabetical order. At a dead end it passes.
