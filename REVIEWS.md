# Reviews

## 2027-01-08, at 27784a7
I found two bugs, both in which round "My table" shows. I found no wrong score or place, no lost result, and no result shown to someone who shouldn't see it.

### Bugs
**1. An award on a later board sends pairs to the wrong round.**
- Input: start a Mitchell of ten pairs, with five rounds of two boards. Board 9 is spoiled, so before anyone has a result the director opens its traveller and gives each table 50%/50%. Pair 8 then opens "My table".
- Right answer: round 1, at table 3 against pair 3, as on the seating. They've played nothing, and this is the screen that tells them where to sit.
- What it did: it opened at round 2, "Table 4, East–West, against pair 4". Eight of the ten pairs got a later round. Pair 1 got round 5, and got it again on coming back from "All results" after confirming board 1. With boards 9 and 10 both awarded at table 1, pair 1 is also told "That was the last round". A pair can tap the right round, but nothing says that they need to.

**2. After a restart with fewer rounds, a phone that was asleep says that its pair sits out.**
- Input: in the same game with no results, pair 2 looks ahead to round 5 on "My table", and their phone sleeps (I froze the tab in Chromium). The director goes back to sign-up and starts a Mitchell of four rounds. The phone wakes.
- Right answer: round 1 of the new movement. There's no round 5, and with ten pairs nobody sits out.
- What it did: it showed four round tabs, with "You sit out this round" and "That was the last round. The standings appear when the director ends play."

### For the owner to decide
NOTES.md allows each of these. I tried them all, and each could hurt someone.
- **"Check declarer" comes too late for the pairs.** In the ticket's case 4, pair 10 is asked "Is it right?" about 4♠ by East with no mark. It appears once they confirm, when only a director can change the result. This is NOTES.md's open question.
- **A playing director who meets two guests is stuck on those boards.** The guests can't confirm, and the director can't settle that result, or another table's dispute on the same board. If there's no other director, both wait until play ends.
- **A playing director can raise their own confirmed score,** once the deal is open to them. I changed +420 to +7,600. It's recorded, but during play the only pairs who see the record are at that table.
- **Any member can name a director as their partner, unasked,** and anyone can join. Unless the director withdraws that pair before play, they have a playing director's limits.
- **Two pairs can see a deal's results before they play it, or enter it knowing them.** They can agree a made-up result for a later round, which opens its traveller. And after a clearing, they enter a result for a deal whose traveller they've seen.

### What I tried
- 9,600 random entries, confirmations, disputes, corrections, awards and clearings on the built server, against a model that I wrote for this review. It checked each refusal, traveller, scorecard and mark, and the final standings. The twelve games were Howells and Mitchells of 4 to 13 pairs, scaled and unscaled, with a playing director and an onlooker. Each had repeated requests, and a server killed halfway. All agreed.
- A visitor's calls, and two or three callers racing on one result. Just one racer won each time.
- Ten full games of 36 pairs with 100-character names. The list of games took 24 ms and the standings 4 ms, and the standings outlasted a kill.
- In Chromium, at 320 to 1,100 px: double clicks and taps, switching movements, odd points, markup in a title, the years 1 and 9999, and the longest reason. The server refused invisible names.

### What's called proved
README.md said or implied more than the claims do in four places, which I've corrected. The program is right in each today. I tried each slip in a scratch copy.
- "Nothing that saves a result, ends play or ranks the pairs looks at a mark." The claim in src/main.stet still passes if `end_play` refuses while the room's list has a doubt.
- "A traveller leaves out no score or award." One unnamed line meets the claim for two tables with the same result. With such lines merged, `stet test` still passed. The prover didn't finish on that version, so that the claim allows it is my reading.
- The claim about a typed name still proves if the wrong member is picked.
- The claim about moving a pair still proves if the other pairs are reordered.
