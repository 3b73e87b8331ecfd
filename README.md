# Duplicate Bridge Scoresheet

A scorer for a bridge club, written in Stet. Pairs sign up for a game, and the director seats them in a Howell or a Mitchell. At each table, one pair enters the contract or the points on a phone, and their opponents confirm. They then see how the others did with the same cards. The director follows the room, corrects or clears results, gives awards on spoiled boards and ends play, which reveals the standings. A game can be scaled, so that every board weighs the same. A result whose declarer looks wrong is marked "Check declarer". NOTES.md has the rules, and any open questions.

    ADMIN_EMAIL=you@example.com ADMIN_PASSWORD=… stet run --watch    # then open http://127.0.0.1:8081
    stet prove --thorough && stet test --thorough --scripts          # needs Node 22.15, Python 3.9, flock and Chromium

The admin can direct games, and makes others directors on the People screen. Admins can demote or disable each other. Anyone can join, with a code that's mailed to them, unless share/joining.stet says otherwise. `stet run` prints the mail.

## What's proved, and what's only tested
The proofs are about calls that don't panic. They trust Stet's store, and that signing in finds the right member. They stop at the functions that build a reply, so what the page shows is only tested.

| Proved | Only tested |
|-|-|
| A contract gets the score in the Laws' table, and one side wins what the other loses | Each board's vulnerability, and that we copied the table correctly |
| A deal is scored from just the results that were confirmed or set by a director, each once. Unscaled, a pair gets two points for each pair beaten in their direction and one for each tie or award, out of two for each other result. An award gets its share of the maximum. A deal with fewer than two results has no points available | The counts of missing and unconfirmed results |
| In a scaled game, a score gets (p + 1) × N ÷ n − 1 with no rounding, where N is the most tables that the schedule gives a board. Every deal with points available has the maximum 2 × (N − 1) | That the director's choice is the one that's saved. That N is at most 18, which exact points need: every plan is tried, and it's checked on every call |
| In both kinds of game, no pair gets less than nothing or more than the maximum. Opponents' points add up to it, both exactly and when rounded to the nearest hundredth, with a half going to the even one | How those hundredths are written on the page |
| A line on a traveller or a scorecard has its own table's score or award and its own pairs' points. A traveller leaves out no score or award that its reader may see | The order of the lines, the names beside them, and a scorecard's opponents and round numbers |
| A result is marked on a traveller or a scorecard, and listed in the room, just when it's doubtful and its reader may see both it and the deal's other results. The room's list goes by table and then by board. Nothing that saves a result, ends play or ranks the pairs looks at a mark | That the page draws the mark there and on the board's card, and that it fits a phone. That the room lists each once, below the disputes |
| The standings have each pair once, with their own exact points from every deal that they played, and none available from any other. A percentage is right to the nearest hundredth | How two names are joined. That the list of games has all the winners, and that a scorecard has its pair's standing |
| A place is one more than the number of higher percentages, and is marked as shared just when it is. The same goes for a place in one direction, and the best come first | That a pair keeps one direction throughout a Mitchell |
| Only two functions can read a saved score or correction, and an award's split is kept as a score. A table sees its own score. During play, a pair sees another table's only once their own result on that deal counts. An unconfirmed entry is only for its table and directors | That no query gives a score away in some other way, such as the order of a list, or the record of a change that replaced an unconfirmed entry |
| Entering, confirming, disputing, correcting or clearing a result gets the same answer whatever a hidden score is, so nobody can test a guess | The same for the other writes. Timing isn't checked at all |
| During play, nobody gets the standings or another pair's scorecard, and only a director's traveller names another table's pairs or lists its corrections. Ended play never restarts | That no other reply tells a pair who made a result, and no other screen shows a total. Neither rule covers what someone can work out by watching, which is an accepted limit |
| Only a pair at the table enters a result, and only during play. Only their opponents confirm it, with the score that they saw. After that only a director changes or clears it, and only a director gives an award. A valid first entry, confirmation or dispute is accepted | That other valid calls are accepted, and that an entry or a correction from an out-of-date screen is refused, even if only the seating has changed |
| A director's change saves the score or award that they asked for, and adds a record with their account and name, the time, the result before and after, whether the board had been marked as not played, and whether it was a clearing. No record is altered | The record's reason, how an older record reads, and that a traveller lists the records, in order |
| A result goes only if a director clears it, during play and once it's settled, and that's recorded. Just the one that they saw goes. Its pairs then aren't scored on that deal, and during play it's closed to them | That a valid clearing is accepted, and that it's then counted as missing |
| Only a director runs a game, and a member changes only a pair that they're in. No member is put in two pairs, and a name that's typed picks a member only if it fits just one. A pair that's moved lands where the director put them. Pairs, seats, the movement and its scaling are fixed once play starts, unless it returns to sign-up with no results and no record of any | Accounts, invitations and roles, and that only directors see email addresses. Which pairs are marked as guests, and the warning to a director who is in a pair |
| In any plan that a director can choose, no table and no pair meets a board twice | That each round seats all who can play, nobody meets the same opponents or sits out twice, each pair is compared on some board, and a board is at one table at a time unless it's shared. Every plan is tried |

That only a director sets someone else's name is checked on every change, and isn't proved. The other rules about saved data are both proved and checked on every change, apart from what a record says and that an award comes from a director, which are only proved. A new release also checks the saved rows when it starts, and won't start if a schedule is unplayable or a score can't be read.

The page's tests read the figures back and compare them with answers worked out by hand. src/access.tests tries every route as other people, and sends generated requests to look for a panic. test/largest_game.py plays 36 pairs on the built server, with awards and scaling and without, and compares the travellers, the standings and the doubtful results with a separate model's.

## Reading the code
- share/ has the bridge that both sides need: boards, scores, movements and exact matchpoints.
- src/ is the server. Start with matchpoints.stet, then state.stet and rules.stet for how data may change, and access.stet for who sees what. doubts.stet finds the results to mark.
- Each claim is beside its code, apart from the three in src/privacy.stet. The lemmas are in share/proofs/ and src/proofs/, and proofs/ has the long searches that `stet prove` has saved.
- site/ is the page, which starts in site/src/app.stet. It uses Stet's data table, sortable list, combobox, dialogs, tabs, menus, toasts and tooltips. It leaves out the combobox's SearchableSelect and MultiSelect, since a partner is one person who may not be on the list. A game's screens are links and not tabs, since each has an address.

After changing a saved type, run `stet accept`.

## Putting it online
Stet's pages are experimental, and `stet doc KNOWN.pages` lists their known bugs.

For a hosting service, run `stet release --verify --target x86_64-linux-gnu` and then `stet deploy docker`, which adds a Dockerfile and out/backup. Ship everything in out/, and give it these settings. `stet doc DEPLOY BACKUPS` has the rest.
- HOST=0.0.0.0 serves other machines, and PORT is 8080 by default. HOSTS lists the names that people call it by, separated by commas, such as notes.example.com or a router's nas.lan or nas.fritz.box. The server refuses any other, apart from an address or a local name such as localhost.
- STET_BEHIND_PROXY=https says that a proxy in front of it handles TLS. With no proxy, as on a local network, set it to `none`. Passwords and cookies then travel unencrypted.
- DATA is the folder that it saves in, which has to be on a disk that lasts. After the first start, set DATA_THERE=1, so that it won't start empty if that disk is missing. Back it up with `out/backup --from FOLDER --to NEW_FOLDER`, and never with cp.
- ADMIN_EMAIL and ADMIN_PASSWORD add an admin. Use an address that's yours, since its mail can reset the password. If no admin can sign in, a new address adds another.
- SMTP is the mail relay's HOST:PORT, and SMTP_LOGIN is user:password@HOST if it needs a login. MAIL_FROM is the sender's address, and SITE_URL is where a mail's links lead.
