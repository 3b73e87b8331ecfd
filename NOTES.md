# Notes
These are the program's rules, in the terms that README.md explains. As in SPEC.md, the points that pairs earn and are ranked by are matchpoints.

## Open questions
None.

## Rules that always hold
1. **Scoring.** A deal with fewer than two results that count, scores and awards together, has no points available. On any other deal, no pair gets less than nothing or more than the maximum, and opponents' points add up to the maximum, both exactly and as shown.
   - In an unscaled game, a pair with a score gets two points for each pair that they beat who sat in the same direction, one for each tie, and one for each award on that deal. The maximum is two for each other result.
   - In a scaled game, the maximum is 2 × (N − 1), where N is the most tables that the movement gives any one board. If n scores count on the deal, a pair who'd get p points among just those gets (p + 1) × N ÷ n − 1.
   - An award is 60%/40%, 50%/50% or 40%/60%, with North–South first, and each pair gets that share of the maximum.
2. **Ranking.** Pairs are ranked by their exact percentage of the points available to them, and equal pairs share a place. A deal that a pair didn't play is left out, and an award counts as a board played. Totals, percentages and places never come from rounded points.
3. **Entering a result.** Only the two pairs at a table can enter its result, and only during play. Either partner can act for a pair. A result counts only once the opponents have confirmed it, or a director has set it. Nobody confirms their own pair's entry, and what's confirmed is just what was entered.
4. **Correcting.** A director can set any result, as a score, an award or not played, and nobody else can give an award. A result is *settled* once it counts or is marked as not played, and then only a director can change it. An award is corrected, cleared, recorded and kept secret as a score is.
5. **Clearing.** A result goes only if a director clears it, which they can do during play, once it's settled, wherever they could correct it. It then counts for nobody and is counted as missing. Its pairs enter and confirm it in the usual way, and the deal is closed to them until they have a result that counts.
6. **The record.** Whenever a director sets or clears a result, that's recorded, with who did it, when, the result before and after, and an optional reason. No record is ever altered or removed.
7. **Hidden results.** During play, a pair can't see a deal's other results until their own counts. Every deal opens to the club when play ends. An unconfirmed entry is only ever shown to its own table and to directors, even in the record of a change that replaced it.
8. **Hidden standings.** Nobody sees the standings until play ends, not even a director, and play that has ended never starts again. What someone can work out by watching is an accepted limit.
9. **A director who is playing** is a pair first. During play, they can see, correct or clear a deal's results only while their own result on it counts. That goes for every table, including their own.
10. **Pairs and seats.** Nobody is in two pairs in one game, and no pair or table plays a deal twice. The pairs, their seats, the movement and whether the game is scaled don't change during or after play.
11. **Running a game.** Only a director can set up, start, end or delete a game, or add or remove someone else's pair. A member can add or remove only their own.
12. **"Start play."** Play starts only with a movement, rounds, boards and scaling that the director chose or was shown, for the pairs that they saw. So the first press of "Seat the pairs" after any change to the pairs is stopped with a message.
    - The director's choices stay while pairs come and go. One that no longer suits is replaced by the nearest that does, and the dialog says so until they choose again. It isn't put back if the pairs change back. With fewer than 4 pairs, the dialog stays open and can't start play.
    - Scaling is off until the director turns it on there, and stays on while pairs come and go. It's off again if they go back to sign-up.
    - A director who is in a pair is told which, and what that limits, and can still start. They aren't warned if another director starts play.
13. **"My table."** Neither another pair's entry nor an award on a later board takes "My table" past a round that a pair has still to play.
    - It opens at the latest round in which the pair has a score that counts, or an undisputed entry of their own, or else at round 1. An award, a board that's marked as not played, the opponents' entry and a disputed entry don't show that they've reached a round.
    - While all their boards in that round are settled, it goes on to the next. It stops at a round that they sit out, or at the last.
    - If the round on show isn't in the game, as after a restart with fewer rounds, it goes to the round that it would open at.
14. **"Check declarer."** Only a doubtful result ever has this mark. A result is *doubtful* if it's a contract in a suit that a director didn't set, and of the other results that count on that deal, at least two are contracts in that suit by the other side, and none by the same side. It needn't count itself.
    - The mark is only advice. It changes no points or places, and never stops anyone entering, confirming or correcting a result, or ending play.
    - It's on the traveller, the scorecard and the board's card, for anyone who may see both that result and the deal's others. So during play, a pair sees no mark on a deal until their own result on it counts, and nor does a director who is playing, even in the room. It's accepted that a missing mark can show that a director set a line.
    - The room lists doubtful results below any disputes, by table and then by board, and each links to its traveller. They don't affect its four counts.
    - The mark follows the results as they now stand, after play too. A director removes it by saving the result unchanged, which is recorded as any correction is.
15. **A traveller** has one line for each table whose result the reader may see, even where results are the same.

## Other rules
### Members and pairs
- A visitor can only join or sign in. A member sees the club's games, the members' names, the pairs and where they sit. A director can also invite and disable members.
- Until play starts, a member can name any free member as their partner, who doesn't have to agree, and either can withdraw the pair. A game keeps the names that they had when they signed up.
- Names needn't be unique. Typing a member's whole name picks that member, so a guest needs a different one. Members who share a name have to be picked from the list, which gives the order in which they joined.
- Someone whose invitation is deleted is a guest, under the same name, in any pair that they're in. Inviting them again makes a new account, which isn't in that pair.
- A disabled member isn't a guest. So their pair with a guest isn't marked "Guests", though neither can enter a score.
- A name that can't fit wraps, on every screen that shows names. A word is split only if it's wider than its line or its column.

### Games and movements
- A game has at most 36 boards, and is planned for more than half of its movement's rounds.
- A Mitchell needs at least 3 rounds if a pair sits out. With an even number of tables, East–West skip one halfway. In a Howell with two or three tables, they share each round's boards.
- The seating opens at round 1, and goes back there if the round on show isn't in the game.
- The director can go back from play to sign-up until the first result is entered or set, even if it's then cleared. A result from a screen that still shows other pairs at that table is refused. Only a game that's in sign-up can be deleted.
- A game's date is only a label. The director starts and ends play, whatever the date.

### Results
- A result is entered as points, or as a contract that the app scores by the board's usual vulnerability. Points are a multiple of 10, up to 7,600 either way, and 0 is a deal that was passed out.
- A table may enter a board from any round, since tables run early and late.
- A pair can change their own entry until it's confirmed. To replace their opponents', they dispute it first. They can still confirm an entry that they've disputed.
- The correction dialog offers one choice among a score, an award, not played and clearing. Its reason can have up to 200 characters.
- A record ends in a score, an award, "not played" or "cleared". It starts from a score, an award, "not played" or "no result", or from "an earlier entry" if the reader may not see that. Of the records that were saved before there were awards, only a clearing starts from "not played", and the rest say "no result" in its place.
- A record gives the director's present name, and the one that they had at the time if that differs. So a director who shares a name can add an initial, and old records then show it.
- During play, a pair's traveller doesn't say who made the other results, since the standings could be added up from that. A director's does. A pair may still work it out, from the seating or from when each result appears.
- Travellers and scorecards show an award's split with North–South first, and a side's own share where its score would be. A traveller lists awards straight after the scores, with the highest North–South share first.

### Standings and figures
- The director can end play while results are missing or unconfirmed. Those are left out, and the standings say how many, until a director has settled them.
- Other pairs' scorecards open when play ends.
- All the pairs are ranked together. In a Mitchell, each also has a place in their own direction.
- A pair with no points available at all has no percentage and no place. A short Howell can give a deal to only one table, and it then counts for nothing.
- The seating and the standings say when a game is scaled, and every screen uses the scaled figures, during play too.
- Points are shown to two decimals at most, without trailing zeros, and a half goes to the even digit. So a scorecard's lines may not add up to its total as shown. A percentage has two decimals, and its half goes up.
