# Duplicate Bridge Scoresheet

This is a web app that scores an evening of duplicate bridge for a club. It's written in Stet. In duplicate bridge, the same deals are played at every table, and a pair is compared only with the others who held their cards. So a poor hand played well can win the evening.

Pairs sign up for a game, and the director seats them. At each table, one pair enters the result on a phone and their opponents confirm it. They then see how the others did with the same cards. The director follows the room, puts mistakes right and ends play, which reveals the standings. NOTES.md has the rules in full.

## The words that it uses
- A *game* is one evening's play, for 4 to 36 pairs. At each table, one pair sits North–South and the other East–West.
- A *board* is a numbered deal of the cards. It's passed from table to table, and its *traveller* lists its results.
- A result *counts* once the opponents confirm it or a director sets it. It's either a *score*, which is the points that one side won, or an *award*, which is a share of the matchpoints that a director gives when a board is spoiled.
- *Matchpoints* are what a pair earns on a board: two for each pair in their direction who did worse, and one for each who did the same. A *scaled* game stretches them, so that a board that's played fewer times weighs as much as any other.
- A *movement* says who meets whom in each round, and which boards they play. With an odd number of pairs, one sits out each round. The director chooses between two movements.
  - In a *Howell*, pairs change both tables and directions, so that in a full game each pair meets every other. It takes 4 to 16 pairs.
  - In a *Mitchell*, the North–South pairs stay where they are. After each round, the East–West pairs move up a table and the boards move down one. It takes 5 to 36 pairs.
- A *member* has an account, and a *guest* is a player who has none. If both players in a pair are guests, the director settles their results.
- A *director* runs games. An *admin* is a director who can also give out roles.

## Scoring a first evening
You can follow this alone, since all the players are guests and you enter their results as the director. Run this command in the project's folder. It saves in the folder data/, which a fresh checkout doesn't have yet, and adds an admin.

    ADMIN_EMAIL=admin@example.com ADMIN_PASSWORD=try-this-password stet run

1. Once it says that it's listening, open http://127.0.0.1:8080. Sign in as `admin@example.com`, with the password `try-this-password`.
2. Press "New game", type `Monday Pairs` as the title, and press "Create game".
3. Under "Add a pair", type `Ann` as the player and `Al` as the partner, and press "Add pair". Do the same for `Bo` and `Bea`, then `Cy` and `Cas`, and then `Di` and `Dot`.
4. Press "Start play", which offers a Howell of 3 rounds. Set "Boards in each round" to 1, and press "Seat the pairs". You now see who sits where.
5. Open "Boards", which starts at board 1. Press "Enter" in table 1's row, and choose "Points". Press "North–South won", type `420` under "How many points", and press "Save result".
6. Enter the other five results below in the same way. The numbers at the top of the screen take you from one board to another.

   | Board | Table | North–South | East–West | Press | Points |
   |-|-|-|-|-|-|
   | 1 | 1 | Di & Dot | Ann & Al | North–South won | 420 |
   | 1 | 2 | Bo & Bea | Cy & Cas | North–South won | 450 |
   | 2 | 1 | Di & Dot | Bo & Bea | East–West won | 100 |
   | 2 | 2 | Cy & Cas | Ann & Al | East–West won | 100 |
   | 3 | 1 | Di & Dot | Cy & Cas | East–West won | 620 |
   | 3 | 2 | Ann & Al | Bo & Bea | East–West won | 170 |

7. Press "End play", and then "End play now". The standings appear, though a narrow window leaves out the boards and the matchpoints.

   | Place | Pair | Boards | Matchpoints | Score |
   |-|-|-|-|-|
   | 1st | 1 Ann & Al | 3 | 5 of 6 | 83.33% |
   | 2nd= | 2 Bo & Bea | 3 | 3 of 6 | 50.00% |
   | 2nd= | 3 Cy & Cas | 3 | 3 of 6 | 50.00% |
   | 4th | 4 Di & Dot | 3 | 1 of 6 | 16.67% |

Ann and Al lost points on boards 1 and 3, but they lost fewer than the other pair who held their cards. That earned them 2 matchpoints each time, and the tie on board 2 earned them 1.

Press Ctrl-C to stop the server. To start again with nothing saved, delete data/.

## On a club night
Players create their own accounts, with a code that's mailed to them. Until mail is set up, the server prints each mail instead. To let people in only by invitation, change share/joining.stet. An admin makes others directors on the People screen, and admins can demote or disable each other.

During play, each pair uses "My table", which says where to sit and takes their results. The director uses "Room", which shows how far each table has got. It also lists the disputes, and any result that's marked "Check declarer" because the other tables played that suit from the other side.

The app can't know which round the room has got to, so "My table" opens at a round that it works out from the pair's own results. That can be wrong. A pair's own entry on a later board, or a score that counts there, takes them on to that round. After a round that they sat out or left unsettled, they stay at it until they have such a result in a later one. They can always tap the right round.

## What's proved, and what's only tested
A proof covers every input, and a test covers only those that it tries. The proofs are about calls that don't panic. They trust Stet's store, and that signing in finds the right member. They cover what the server works out, and a few of the page's own rules. Passing things between the two, and what the page shows or sends, is only tested.

### Scoring
These are proved:
- A contract gets the score in our copy of the scoring table from the Laws of Duplicate Bridge, and one side wins what the other loses.
- A deal is scored from just the results that count, each once. With fewer than two, it has no matchpoints available.
- In an unscaled game, a pair gets two matchpoints for each pair beaten in their direction, and one for each tie or award. The maximum is two for each other result.
- In a scaled game, a pair who'd get p matchpoints among a deal's n scores gets exactly (p + 1) × N ÷ n − 1, out of 2 × (N − 1). N is the most tables that play any one board.
- An award gets its share of the maximum. No pair gets less than nothing or more than the maximum.
- Opponents' matchpoints add up to the maximum, both exactly and when rounded to hundredths.
- Each line on a traveller or a scorecard has its own table's result and its own pairs' matchpoints.
- A traveller has one line for each table whose score or award the reader may see, even where they're the same.
- The standings have each pair once, with their exact matchpoints from just the deals that they played. A percentage is right to the nearest hundredth.
- The best percentage comes first, and only equal ones share a place. A place is one more than the number of pairs ahead, overall or in one direction.

These are only tested:
- The scoring table was copied correctly, and each board has the right vulnerability.
- The director's choice to scale a game is saved.
- No board is scaled to more than 18 tables. That's also checked on every call.
- The page draws each line of a traveller or a scorecard, in the right order and with the right names.
- A scorecard has each round once, with the right number and opponents. After play, it has its pair's standing.
- The counts of missing and unconfirmed results are right, and the list of games names all the winners.
- A pair keeps one direction throughout a Mitchell.

### "Check declarer"
These are proved:
- A result is marked, and listed in the room, just when it's doubtful (rule 14 in NOTES.md) and the reader may see both it and the deal's other results.
- The room's list of marked results goes by table and then by board.
- A mark changes no matchpoints or places, and never stops a first entry, a confirmation or a dispute.

These are only tested:
- A mark never stops a changed entry, a correction or the end of play.
- The room lists each marked result once, below the disputes.
- The mark fits on a phone's screen.

### Starting play, and finding your table
These are proved:
- In any movement that a director can choose, no table and no pair meets a board twice.
- When the director's choices are refitted to a new number of pairs, they can be played. Scaling stays, and so does each other choice that still suits.
- Given a pair's scorecard, the round that's worked out for "My table" follows rule 13 in NOTES.md. It's past an unsettled round or a sit-out only if a later round has their own undisputed entry, or a score that counts.

These are only tested:
- Each round seats all who can play, nobody meets the same opponents or sits out twice, and each pair is compared on some board. A board is at one table at a time unless the movement shares it. The tests try every movement that a director can choose.
- "Start play" refits the choices when the pairs change, picks the nearest that suit, and says so. It stops the first press after such a change.
- "My table" really opens at the round that was worked out. Both it and the seating leave a round that isn't in the game.

### Who sees what
These are proved:
- A table sees its own score. During play, a pair sees another table's only once their own result on that deal counts. An unconfirmed entry is only for its table and directors.
- Nobody can test a guess at a hidden score by entering, confirming, disputing, correcting or clearing a result.
- During play, nobody gets the standings or another pair's scorecard, and only a director's traveller names another table's pairs or lists its corrections.

These are only tested:
- A hidden score isn't given away indirectly, as by the order of a list, or by the record of a change that replaced an unconfirmed entry.
- No other kind of change lets someone test a guess at a hidden score.
- During play, no other screen or call tells a pair who made another table's result, or shows a total.
- Only directors see members' email addresses.

Nothing checks whether the time that a call takes gives a score away. What someone can work out by watching is an accepted limit.

### Who changes what
These are proved:
- Only a pair at the table enters a result, and only during play. Only their opponents confirm it, with the score that they saw.
- A valid first entry, confirmation or dispute is accepted.
- Only a director gives an award, or changes a result that counts or is marked as not played. What's saved is what they asked for.
- A director's change is recorded, with who made it, when, and the result before and after. No record is ever altered.
- A result goes only if a director clears it, during play and once it counts or is marked as not played. Just the one that they saw goes. Its pairs then aren't scored on that deal, and during play it's closed to them.
- Only a director runs a game, and play that has ended never restarts.
- A member changes only a pair that they're in, and nobody is put in two pairs.
- A name that's typed for a player picks nobody unless it fits just one of the members on offer.
- A pair that the director moves in the list lands where they were put.
- Pairs, seats, the movement and its scaling are fixed once play starts. A game goes back to sign-up only if it has no results, and no record of any.

These are only tested:
- A valid change is accepted when it isn't a first entry, a confirmation or a dispute.
- An entry or a correction from an out-of-date screen is refused, even if only the seating has changed.
- A record keeps its reason, and a traveller lists the records in order. Each is put into the right words, even if an older release saved it.
- A result that's cleared is counted as missing.
- A typed name that fits just one member picks that member.
- Moving one pair in the list leaves the others in their order.
- The right pairs are marked as guests, and a director who is in a pair is warned before they start play.
- People can join, sign in, be invited and reset a password, and only an admin gives out roles.

The server also checks the rules about saved data on every change, apart from what a record says and that an award comes from a director. The rule that only a director sets someone else's name is checked that way, and isn't proved. A new release won't start if a saved schedule is unplayable or a score can't be read.

### Running the proofs and the tests
This command needs Node 22.15, Python 3.9, flock and Chromium, and takes several minutes.

    stet prove --thorough && stet test --thorough --scripts

The page's tests read the figures back and compare them with answers worked out by hand, and src/first_evening.tests follows the example above. src/long_names.tests tries the longest names on each screen in Chromium, at five widths from 360 px. src/access.tests tries every route as other people, and sends generated requests to look for a panic. test/largest_game.py plays 36 pairs on the built server, with awards and scaling and without. It compares the travellers, the standings and the doubtful results with a separate model's.

## Reading the code
- share/ has the bridge that both the server and the page need: boards, scores, movements and exact matchpoints.
- src/ is the server. Start with matchpoints.stet, which scores a deal, and counting.stet, which says what results it's scored from. Then read state.stet and rules.stet for how data may change, and access.stet for who sees what. doubts.stet finds the results to mark.
- site/ is the page, which starts in site/src/app.stet. It uses Stet's data table, sortable list, combobox, dialogs, tabs, menus, toasts and tooltips. It leaves out the combobox's SearchableSelect and MultiSelect, since a partner is one person who may not be on the list. A game's screens are links and not tabs, since each has an address.
- Each claim is beside its code, apart from the three in src/privacy.stet. The lemmas are in share/proofs/ and src/proofs/, and proofs/ has the long searches that `stet prove` has saved.
- The tests share the helpers in src/helpers/, where evening.tests sets up a game and plays it.

While you edit, `stet run --watch` serves the app at http://127.0.0.1:8081 and follows your changes. After changing a saved type, run `stet accept`.

## Putting it online
Stet's pages are experimental, and `stet doc KNOWN.pages` lists their known bugs.

For a hosting service, run `stet release --verify --target x86_64-linux-gnu` and then `stet deploy docker`, which adds a Dockerfile and out/backup. Ship everything in out/, and give it these settings. `stet doc DEPLOY BACKUPS` has the rest.
- HOST=0.0.0.0 serves other machines, and PORT is 8080 by default. HOSTS lists the names that people call it by, separated by commas, such as notes.example.com or a router's nas.lan or nas.fritz.box. The server refuses any other, apart from an address or a local name such as localhost.
- STET_BEHIND_PROXY=https says that a proxy in front of it handles TLS. With no proxy, as on a local network, set it to `none`. Passwords and cookies then travel unencrypted.
- DATA is the folder that it saves in, which has to be on a disk that lasts. After the first start, set DATA_THERE=1, so that it won't start empty if that disk is missing. Back it up with `out/backup --from FOLDER --to NEW_FOLDER`, and never with cp.
- ADMIN_EMAIL and ADMIN_PASSWORD add an admin. Use an address that's yours, since its mail can reset the password. If no admin can sign in, a new address adds another.
- SMTP is the mail relay's HOST:PORT, and SMTP_LOGIN is user:password@HOST if it needs a login. MAIL_FROM is the sender's address, and SITE_URL is where a mail's links lead.
