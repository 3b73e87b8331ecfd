# Duplicate Bridge Scoresheet

A scorer for a bridge club, written in Stet. Pairs sign up for a game, and the director seats them in a Howell or a Mitchell. At each table, one pair enters the contract or the points on a phone, and their opponents confirm. They then see how the others did with the same cards. The director follows the room, corrects mistakes and ends play, which reveals the standings. NOTES.md has the rules, and the open questions.

    ADMIN_EMAIL=you@example.com ADMIN_PASSWORD=… stet run --watch    # then open http://127.0.0.1:8081
    stet prove --thorough && stet test --thorough --scripts          # needs Node 22.15, Python 3.9, flock and Chromium

The admin can direct games, and makes others directors on the People screen. Admins can demote or disable each other. Anyone can join, with a code that's mailed to them, unless share/joining.stet says otherwise. `stet run` prints the mail.

## What's proved, and what's only tested
The proofs are about calls that don't panic, and they trust Stet's store.

| Proved | Only tested |
|-|-|
| On a deal, a pair gets two points for each pair beaten in their direction and one for a tie, and opponents' points add up to the maximum | Gathering the results that count, and finding a pair's line among them |
| A deal that a pair didn't play makes no difference to their total, and a percentage is right to the nearest hundredth | Adding up the deals that they did play |
| A higher percentage gets a better place, and equal ones share it | The places' numbers, and the order of the list |
| A made contract scores for the declarer and a defeated one against, and one side wins what the other loses | The amounts, and each board's vulnerability |
| Only two functions can read a saved score or correction. During play, neither gives a pair another table's until their own result on that deal counts | That no reply gives a result away in some other way, or tells a pair who made one. Every route is tried, but some writes only with calls that they refuse |
| The standings are worked out only once play has ended, and ended play never restarts | That no other screen shows a total |
| Only a pair at the table enters a result, and only during play. Only their opponents confirm it, with its score unchanged. After that only a director changes it, and nobody deletes it | That valid calls are accepted, and that one from an out-of-date screen is refused |
| A director's change to a result adds a record, and no record is altered | What the record says |
| Only a director runs a game, and a member changes only their own pair. No member is put in two pairs. Pairs and seats are fixed once play starts, unless it returns to sign-up with no results | Telling whether a member is in a given pair. That no pair meets a board twice, which is tried at every size |

Nothing about the page is proved. Its tests read the figures back and compare them with answers worked out by hand. test/largest_game.py plays 36 pairs on the built server, and compares the standings with a separate model's.

## Reading the code
- share/ has the bridge that both sides need: boards, scores and movements.
- src/ is the server. Start with matchpoints.stet, then state.stet and rules.stet for how data may change, and access.stet for who sees what.
- site/ is the page, which starts in site/src/app.stet. It uses Stet's data table, sortable list, combobox, dialogs, tabs, menus, toasts and tooltips. It leaves out the combobox's SearchableSelect and MultiSelect, since a partner is one person who may not be on the list. A game's screens are links and not tabs, since each has an address.

After changing a saved type, run `stet accept`.

## Putting it online
Stet's pages are experimental, and `stet doc KNOWN.pages` lists their known bugs.

For a hosting service, run `stet release --verify --target x86_64-linux-gnu` and then `stet deploy docker`, which adds a Dockerfile and out/backup. Ship everything in out/, and give it these settings. `stet doc DEPLOY BACKUPS` has the rest.
- HOST=0.0.0.0 serves other machines, and PORT is 8080 by default. HOSTS lists the names that people call it by, separated by commas, such as notes.example.com or a router's nas.lan or nas.fritz.box. The server refuses any other, apart from an address or a local name such as localhost.
- STET_BEHIND_PROXY=https says that a proxy in front of it handles TLS. With no proxy, as on a local network, set it to `none`. Passwords and cookies then travel unencrypted.
- DATA is the folder that it saves in, which has to be on a disk that lasts. After the first start, set DATA_THERE=1, so that it won't start empty if that disk is missing. Back it up with `out/backup --from FOLDER --to NEW_FOLDER`, and never with cp.
- ADMIN_EMAIL and ADMIN_PASSWORD add an admin. Use an address that's yours, since its mail can reset the password. If no admin can sign in, a new address adds another.
- SMTP is the mail relay's HOST:PORT, and SMTP_LOGIN is user:password@HOST if it needs a login. MAIL_FROM is the sender's address, and SITE_URL is where a mail's links lead.
