# Duplicate Bridge Scoresheet

A scorer for a bridge club, written in Stet. Pairs sign up for a game, and the director seats them in a Howell or a Mitchell. At each table, one pair enters the contract or the points on a phone, and their opponents confirm. They then see how the others did with the same cards. The director follows the room, corrects or clears results, gives awards on spoiled boards and ends play, which reveals the standings. A game can be scaled, so that every board weighs the same. A result whose declarer looks wrong is marked "Check declarer". NOTES.md has the rules, and any open questions.

    ADMIN_EMAIL=you@example.com ADMIN_PASSWORD=… stet run --watch    # then open http://127.0.0.1:8081
    stet prove --thorough && stet test --thorough --scripts          # needs Node 22.15, Python 3.9, flock and Chromium

The admin can direct games, and makes others directors on the People screen. Admins can demote or disable each other. Anyone can join, with a code that's mailed to them, unless share/joining.stet says otherwise. `stet run` prints the mail.

The app can't know which round the room has got to, so "My table" opens at a round that it works out from the pair's own results. That can be wrong. A pair's own entry on a later board, or a score that counts there, takes them on to that round. After a round that they sat out or left unsettled, they stay at it until they have such a result in a later one. They can always tap the right round.

## The words that it uses
- A *game* is one evening's play, for 4 to 36 pairs. At each table, one pair sits North–South and the other East–West.
- A *board* is a numbered deal of the cards. It's passed from table to table, and its *traveller* lists its results.
- A result *counts* once the opponents confirm it or a director sets it. It's either a *score*, which is the points that one side won, or an *award*, which is a share of the matchpoints that a director gives when a board is spoiled.
- *Matchpoints* are what a pair earns on a board: two for each pair in their direction who did worse, and one for each who did the same. A *scaled* game stretches them, so that a board that's played fewer times weighs as much as any other.
- A *movement* says who meets whom in each round, and which boards they play. With an odd number of pairs, one sits out each round. The director chooses between two movements.
  - In a *Howell*, pairs change both tables and directions, so that in a full game each pair meets every other. It takes 4 to 16 pairs.
  - In a *Mitchell*, the North–South pairs stay where they are. After each round, the East–West pairs move up a table and the boards move down one. It takes 5 to 36 pairs.
- A *member* has an account, and a *guest* is a player who has none. If both players in a pair are guests, the director settles their results.
- A *director* runs games. An *admin* is a director who can also give out roles.

## What's proved, and what's only tested
The proofs are about calls that don't panic. They trust Stet's store, and that signing in finds the right member. They cover what the server works out, and a few of the page's own rules. Passing things between the two, and what the page shows or sends, is only tested.

### Scoring
| Proved | Only tested |
|-|-|
| A contract gets the score in the Laws' table, and one side wins what the other loses | Each board's vulnerability, and that we copied the table correctly |
| A deal is scored from just the results that count, each once. With fewer than two, it has no points available | The counts of missing and unconfirmed results |
| Unscaled, a pair gets two points for each pair beaten in their direction, and one for each tie or award. The maximum is two for each other result | |
| Scaled, a pair who'd get p points among a deal's n scores gets exactly (p + 1) × N ÷ n − 1, out of 2 × (N − 1). N is the most tables that play any one board | That the director's choice to scale is saved. That N is at most 18, which is also checked on every call |
| An award gets its share of the maximum. No pair gets less than nothing or more than the maximum | |
| Opponents' points add up to the maximum, both exactly and when rounded to hundredths | |
| Each line on a traveller or a scorecard has its own table's result and its own pairs' points | The order of the lines and the names beside them. That a scorecard has each round once, with the right number and opponents |
| A traveller has one line for each table whose score or award the reader may see, even where they're the same | That the page draws each of those lines |
| The standings have each pair once, with their exact points from just the deals that they played. A percentage is right to the nearest hundredth | That the list of games has all the winners, and that a scorecard has its pair's standing |
| The best percentage comes first, and only equal ones share a place. A place is one more than the number of pairs ahead, overall or in one direction | That a pair keeps one direction throughout a Mitchell |

### "Check declarer"
| Proved | Only tested |
|-|-|
| A result is marked, and listed in the room, just when it's doubtful (rule 14 in NOTES.md) and the reader may see both it and the deal's other results | That the mark fits a phone |
| The room's list goes by table and then by board | That it has each result once, below the disputes |
| A mark changes no points or places, and never stops a first entry, a confirmation or a dispute | That it never stops a changed entry, a correction or the end of play |

### Starting play, and finding your table
| Proved | Only tested |
|-|-|
| When the director's choices are refitted to a new number of pairs, they can be played. Scaling stays, and so does each other choice that still suits | That the dialog refits them and says so, that a replacement is the nearest, and that the first press after a change is stopped |
| Given a pair's scorecard, the round that "My table" opens at follows rule 13 in NOTES.md. It's past an unsettled round or a sit-out only if a later round has their own undisputed entry, or a score that counts | That the screen opens there, and that it and the seating leave a round that isn't in the game |

### Who sees what
| Proved | Only tested |
|-|-|
| A table sees its own score. During play, a pair sees another table's only once their own result on that deal counts. An unconfirmed entry is only for its table and directors | That a score isn't given away indirectly, as by the order of a list, or the record of a change that replaced an unconfirmed entry |
| Nobody can test a guess at a hidden score by entering, confirming, disputing, correcting or clearing a result | The same for other changes. Timing isn't checked at all |
| During play, nobody gets the standings or another pair's scorecard. Only a director's traveller names another table's pairs or lists its corrections | That nothing else tells a pair who made a result, or shows a total. What someone can work out by watching is an accepted limit |

### Who changes what
| Proved | Only tested |
|-|-|
| Only a pair at the table enters a result, and only during play. Only their opponents confirm it, with the score that they saw | That an entry or a correction from an out-of-date screen is refused, even if only the seating has changed |
| A valid first entry, confirmation or dispute is accepted | That other valid changes are accepted |
| Only a director gives an award, or changes a result that's settled. What's saved is what they asked for | |
| A director's change is recorded, with who made it, when, and the result before and after. No record is ever altered | The record's reason, how an older record reads, and that a traveller lists the records in order |
| A result goes only if a director clears it, during play and once it's settled. Just the one that they saw goes. Its pairs then aren't scored on that deal, and during play it's closed to them | That it's then counted as missing |
| Only a director runs a game, and play that has ended never restarts | Accounts, invitations and roles, and that only directors see email addresses |
| A member changes only a pair that they're in, and nobody is put in two pairs | Which pairs are marked as guests, and the warning to a director who is in a pair |
| A typed name picks nobody unless it fits just one of the members on offer | That it picks that member |
| A pair that's moved lands where the director put them | That the other pairs keep their order |
| Pairs, seats, the movement and its scaling are fixed once play starts. A game goes back to sign-up only if it has no results, and no record of any | |
| In any movement that a director can choose, no table and no pair meets a board twice | That each round seats all who can play, nobody meets the same opponents or sits out twice, each pair is compared on some board, and a board is at one table at a time unless it's shared. Every choice of movement is tried |

The server also checks the rules about saved data on every change, apart from what a record says and that an award comes from a director. One rule is checked that way and isn't proved: only a director sets someone else's name. A new release won't start if a saved schedule is unplayable or a score can't be read.

The page's tests read the figures back and compare them with answers worked out by hand. src/long_names.tests tries the longest names on each screen in Chromium, at five widths from 360 px. src/access.tests tries every route as other people, and sends generated requests to look for a panic. test/largest_game.py plays 36 pairs on the built server, with awards and scaling and without, and compares the travellers, the standings and the doubtful results with a separate model's.

## Reading the code
- share/ has the bridge that both sides need: boards, scores, movements and exact matchpoints.
- src/ is the server. Start with matchpoints.stet, then state.stet and rules.stet for how data may change, and access.stet for who sees what. doubts.stet finds the results to mark.
- Each claim is beside its code, apart from the three in src/privacy.stet. The lemmas are in share/proofs/ and src/proofs/, and proofs/ has the long searches that `stet prove` has saved.
- site/ is the page, which starts in site/src/app.stet. It uses Stet's data table, sortable list, combobox, dialogs, tabs, menus, toasts and tooltips. It leaves out the combobox's SearchableSelect and MultiSelect, since a partner is one person who may not be on the list. A game's screens are links and not tabs, since each has an address.

After changing a saved type, run `stet accept`.

## Putting it online
Stet's pages are experimental, and `stet doc KNOWN.pages` lists their known bugs.

For a hosting service, run `stet release --verify --target x86_64-linux-gnu` and then `stet deploy docker`, which adds a Dockerfile and out/backup. Ship everything in out/, and give it these settings. `stet doc DEPLOY BACKUPS` has the rest.
- HOST=0.0.0.0 serves other machines, and PORT is 8080 by default. HOSTS lists the names that people call it by, separated by commas, such as notes.example.com or a router's nas.lan or nas.fritz.box. The server refuses any other, apart from an address or a local name such as localhost.
- STET_BEHIND_PROXY=https says that a proxy in front of it handles TLS. With no proxy, as on a local network, set it to `none`. Passwords and cookies then travel unencrypted.
- DATA is the folder that it saves in, which has to be on a disk that lasts. After the first start, set DATA_THERE=1, so that it won't start empty if that disk is missing. Back it up with `out/backup --from FOLDER --to NEW_FOLDER`, and never with cp.
- ADMIN_EMAIL and ADMIN_PASSWORD add an admin. Use an address that's yours, since its mail can reset the password. If no admin can sign in, a new address adds another.
- SMTP is the mail relay's HOST:PORT, and SMTP_LOGIN is user:password@HOST if it needs a login. MAIL_FROM is the sender's address, and SITE_URL is where a mail's links lead.
