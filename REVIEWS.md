# Reviews

## 2027-01-08, a second review, at 81e85a8
I looked where the review below didn't: accounts, upgrades, bad networks, and changes while a dialog is open. I found three bugs, all on the page. I found no wrong arithmetic, no lost result, and no result shown to someone who shouldn't see it. The code hasn't changed since that review, so its bugs and questions are still open.

### Bugs
**1. If a pair signs up or withdraws while the director is choosing the movement, play starts with choices that the director didn't make.**
- Input: with 17 pairs, the director opens "Start play", chooses seven rounds, and ticks "Scale boards played fewer times". A member then signs up on their own phone, and the director presses "Seat the pairs".
- Right answer: a scaled game of seven rounds, which suits 18 pairs too, or a warning before play starts. NOTES.md says that a game is scaled if the director turns that on as they choose the movement. If the pairs are only reordered, the choices do stay, and the first press is stopped with a message.
- What it did: the open dialog went back to its defaults with no message, and the first press started an unscaled game of nine rounds. With eight pairs and a withdrawal, a scaled Mitchell became an unscaled Howell. The director only knows if they read the dialog again. Once one result was entered, going back was refused, so the evening stays unscaled.

**2. One pair's entry in the wrong round sends another pair to the wrong table.** This is another way to the first bug of the review below, with no award and no director.
- Input: start a Mitchell of ten pairs, with five rounds of two boards. Before anyone has played, pair 1 taps round 4 by mistake and enters +420 on board 7. Pair 8 opens "My table", disputes it, and opens "My table" again.
- Right answer: round 1, at table 3 against pair 3, as on the seating. Pair 8 has played nothing, and has said that the entry is wrong.
- What it did: both times it opened at round 4, "Table 1, East–West, against pair 1". It went back to round 1 once the director had marked that board as not played and cleared it.

**3. One long name pushes everyone's percentage off a phone's standings.**
- Input: a player's name is "margaret.thompson@example.com", as when someone types their address for their name. Anyone opens that game's standings at 360 px.
- Right answer: the name wraps, as it does in the list of pairs, and each pair's percentage shows.
- What it did: every row showed just a place and names, and the percentages needed a sideways scroll. The seating overflowed too, by 107 px. "Margaret Featherstonehaugh" fits.

### For the owner to decide
NOTES.md allows each of these.
- **A pair can't take back an entry on a board that they haven't played,** as in bug 2. A director can't clear it either, until they've settled it, and the dialog doesn't say so.
- **A playing director who marks their own result as not played can't undo it during play,** since the board closes to them at once. The dialog warns of that for a clearing, but not for this.
- **A phone doesn't show a pair's place in their own direction.** The standings drop that column, and the scorecard doesn't have it.

### What I tried
- Accounts: a director inviting, deleting and disabling equals, admins and active members, two admins demoting each other at once, and namesakes in the list of players. I also demoted and disabled a director who had a traveller open, and pressed Back after signing out.
- Saved data: games from the first release (91735dd), killed during play and opened by this one. The standings were the same, the marks appeared, and an old unconfirmed entry stayed hidden. The older release, a second server on the folder and a journal cut in half each refused to start. Paging through 37 past games, with tied dates, gave each once.
- In Chromium: lost replies, slow and dead networks, a server killed under an open page, an entry changed under "Confirm", two edits of one title, dragging pairs during a withdrawal, four time zones and odd addresses.
- 36 pairs in their last round, with 72 callers refreshing scorecards without a pause. The slowest entry and its confirmation took 156 ms together.
- The build from `stet release`, from entering results to the standings. I couldn't try `--verify`, `stet deploy docker` or out/backup, since this copy of Stet lacks their tools.

## 2027-01-08, at 27784a7
I found two bugs, both in which round "My table" shows. I found no wrong score or place, no lost result, and no result shown to someone who shouldn't see it.

### Bugs
**1. An award on a later board sends pairs to the wrong round.**
- Input: start a Mitchell of ten pairs, with five rounds of two boards. Board 9 is spoiled, so before anyone has a result the director opens its traveller and gives each table 50%/50%. Pair 8 then opens "My table".
- Right answer: round 1, at table 3 against pair 3, as on the seating. They've played nothing, and this is the screen that tells them where to sit.
- What it did: it opened at round 2, "Table 4, East–West, against pair 4". Eight of the ten pairs got a later round. Pair 1 got round 5, and got it again on coming back from "All results" after confirming board 1. With boards 9 and 10 both awarded at table 1, pair 1 is also told "That was the last round". A pair can tap the right round, but nothing says that they need to.

**2. After a restart with fewer rounds, a phone that was asleep says that its pair sits out.**
- Input: in the same game with no results, pair 2 looks ahead to round 5 on "My table", and their phone sleeps (I froze the tab in Chromium). The director goes back to sign-up and starts a Mitchell of four rounds. The phone wakes.
- Right answer: round 1 of the new movement. There's no round 5, and with ten pairs nobody sits out.
- What it did: it showed four round tabs, with "You sit out this round" and "That was the last round. The standings appear when the director ends play."

### For the owner to decide
NOTES.md allows each of these. I tried them all, and each could hurt someone.
- **"Check declarer" comes too late for the pairs.** In the ticket's case 4, pair 10 is asked "Is it right?" about 4♠ by East with no mark. It appears once they confirm, when only a director can change the result. This is NOTES.md's open question.
- **A playing director who meets two guests is stuck on those boards.** The guests can't confirm, and the director can't settle that result, or another table's dispute on the same board. If there's no other director, both wait until play ends.
- **A playing director can raise their own confirmed score,** once the deal is open to them. I changed +420 to +7,600. It's recorded, but during play the only pairs who see the record are at that table.
- **Any member can name a director as their partner, unasked,** and anyone can join. Unless the director withdraws that pair before play, they have a playing director's limits.
- **Two pairs can see a deal's results before they play it, or enter it knowing them.** They can agree a made-up result for a later round, which opens its traveller. And after a clearing, they enter a result for a deal whose traveller they've seen.

### What I tried
- 9,600 random entries, confirmations, disputes, corrections, awards and clearings on the built server, against a model that I wrote for this review. It checked each refusal, traveller, scorecard and mark, and the final standings. The twelve games were Howells and Mitchells of 4 to 13 pairs, scaled and unscaled, with a playing director and an onlooker. Each had repeated requests, and a server killed halfway. All agreed.
- A visitor's calls, and two or three callers racing on one result. Just one racer won each time.
- Ten full games of 36 pairs with 100-character names. The list of games took 24 ms and the standings 4 ms, and the standings outlasted a kill.
- In Chromium, at 320 to 1,100 px: double clicks and taps, switching movements, odd points, markup in a title, the years 1 and 9999, and the longest reason. The server refused invisible names.

### What's called proved
README.md said or implied more than the claims do in four places, which I've corrected. The program is right in each today. I tried each slip in a scratch copy.
- "Nothing that saves a result, ends play or ranks the pairs looks at a mark." The claim in src/main.stet still passes if `end_play` refuses while the room's list has a doubt.
- "A traveller leaves out no score or award." One unnamed line meets the claim for two tables with the same result. With such lines merged, `stet test` still passed. The prover didn't finish on that version, so that the claim allows it is my reading.
- The claim about a typed name still proves if the wrong member is picked.
- The claim about moving a pair still proves if the other pairs are reordered.
