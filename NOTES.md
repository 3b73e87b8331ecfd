# Notes
A *game* is one evening's play, and a *board* is a numbered deal. A board's *traveller* is the list of its results. A result that counts is a *score* or an *award*.

## Open questions
None.

## Who may see and do what
- **A visitor** can only join or sign in.
- **A member** sees the club's games, the members' names, the pairs and where they sit. They can sign up with a partner, and withdraw, until play starts. When it has ended, they see every counted result and the standings.
- **A pair** enters results at their own table, and confirms or disputes their opponents' entries. Either partner can act for the pair.
- **A director** sets up games, adds and removes pairs, starts and ends play, and sets or corrects any result, as a score, an award or not played. During play, they can clear a settled result wherever they could correct it. They can also invite and disable members.
- **An admin** is a director who can also give out roles.

## Rules that always hold
1. On each deal, a pair gets two points for each pair that they beat who sat in the same direction, and one for each tie. In an unscaled game, they also get one for each award on that deal, and the maximum is two for each other result, whether score or award.
2. Opponents' points on a deal add up to its maximum, exactly and as shown.
3. A deal that a pair didn't play is left out of their percentage.
4. Pairs are ranked by their exact percentage of the points available to them. Equal pairs share a place. Totals, percentages and places never come from rounded points.
5. A result counts only once the opponents have confirmed it, or a director has set it. Nobody confirms their own pair's entry, and what's confirmed is just what was entered.
6. Only the two pairs at a table can enter its result, and only during play.
7. A result is *settled* once it counts or is marked as not played, and then only a director can change or clear it. Every such change is recorded, with who made it, when, and the score before and after, and the record is never altered.
8. During play, a pair can't see a deal's other results until their own is confirmed. Every deal opens to the club when play ends. An unconfirmed entry is only ever shown to its own table and to directors, even in the record of a change that replaced it.
9. Nobody sees the standings until play ends, not even a director, and play that has ended never starts again. What someone can work out by watching is an accepted limit.
10. Nobody is in two pairs in one game, and no pair or table plays a deal twice.
11. The pairs, their seats, the movement and whether the game is scaled don't change during or after play. A result goes only if a director clears it, during play and once it's settled. It then counts for nobody, and its deal is closed to that table's pairs until they have a result that counts.
12. Only a director can set up, start, end or delete a game. A member can add or remove only their own pair.
13. A director who is playing is a pair first. During play, they can see, correct or clear a deal's results only while their own result on it counts. That goes for every table, including their own.
14. Only a director gives an award, wherever they could correct the result. It's 60%/40%, 50%/50% or 40%/60%, with North–South first, and each pair gets that share of the deal's maximum. It counts as a board played, and is corrected, cleared, recorded and kept secret as a score is.
15. In a scaled game, every deal with points available has the maximum 2 × (N − 1), where N is the most tables that the movement gives any one board. If n scores count on a deal, without awards, a pair who'd get p points among just those gets (p + 1) × N ÷ n − 1. No pair gets less than nothing, or more than the maximum.
16. A deal with fewer than two results that count, scores and awards together, has no points available.
17. An unscaled game with no awards is scored by the brief's two points and one, and nothing else.
18. Only a doubtful result is ever marked "Check declarer". A result is *doubtful* if it's a contract in a suit that a director didn't set, and of the other results that count on that deal, at least two are contracts in that suit by the other side, and none by the same side. It needn't count itself.
19. The mark is only advice. It changes no points or places, and never stops anyone entering, confirming or correcting a result, or ending play.
20. Play starts only with a movement, rounds, boards and scaling that the director chose or was shown, for the pairs that they saw.
21. Neither another pair's entry nor an award on a later board takes "My table" past a round that a pair has still to play.
22. A traveller has one line for each table whose result the reader may see, even where results are the same.

## Other rules
- During play, a pair's traveller doesn't say who made the other results, since the standings could be added up from that. A director's does. A pair may still work it out, from the seating or from when each result appears.
- Other pairs' scorecards open when play ends.
- The record of a change gives the director's present name, and the one that they had at the time if that differs.
- A result is entered as points, or as a contract that the app scores by the board's usual vulnerability. Points are a multiple of 10, up to 7,600 either way, and 0 is a deal that was passed out.
- A table may enter a board from any round, since tables run early and late.
- "My table" opens at the latest round in which the pair has a score that counts, or an undisputed entry of their own, or else at round 1. An award, a board that's marked as not played, the opponents' entry and a disputed entry don't show that they've reached a round. While all their boards in that round are settled, it goes on to the next, and it stops at a round that they sit out, or at the last.
- If the round on show isn't in the game, as after a restart with fewer rounds, "My table" and the seating each go to the round that they would open at. The seating opens at round 1.
- A pair can change their own entry until it's confirmed. To replace their opponents', they dispute it first. They can still confirm an entry that they've disputed.
- The director can end play while results are missing or unconfirmed. Those are left out, and the standings say how many, until a director has settled them.
- All the pairs are ranked together. In a Mitchell, each also has a place in their own direction.
- Once the director has marked a deal as not played, only a director can give it a result, or clear that mark.
- A cleared result is counted as missing, and its pairs enter and confirm it in the usual way. The record says "cleared", with an optional reason, and earlier records stay.
- A record of a change to a board that was marked as not played starts from "not played". In those saved before there were awards, only a clearing does, and the rest say "no result".
- The correction dialog offers one choice among a score, an award, not played and clearing.
- Travellers and scorecards show an award's split with North–South first, and a side's own share where its score would be. A traveller lists awards straight after the scores, with the highest North–South share first.
- A doubtful result is marked on the traveller, the scorecard and the board's card, for anyone who may see both that result and the deal's others. So during play, a pair sees no mark on a deal until their own result on it counts, and nor does a director who is playing, even in the room. It's accepted that a missing mark can show that a director set a line.
- The mark follows the results as they now stand, after play too. A director removes it by saving the result unchanged, which is recorded as any correction is.
- The room lists doubtful results below any disputes, by table and then by board, and each links to its traveller. They don't affect its four counts.
- A game is unscaled unless the director turns scaling on as they choose the movement. It's off again if they go back to sign-up. The seating and the standings say when a game is scaled, and every screen uses the scaled figures, during play too.
- Points are shown to two decimals at most, without trailing zeros, and a half goes to the even digit. So a scorecard's lines may not add up to its total as shown. A percentage has two decimals, and its half goes up.
- Deals that only one table plays in a short Howell count for nothing, even in a scaled game. A pair with no points available at all has no percentage and no place.
- A game has 4 to 36 pairs and at most 36 boards, and is planned for more than half of its movement's rounds. With an odd number of pairs, one sits out each round.
- A Mitchell needs at least 5 pairs, and at least 3 rounds if a pair sits out. With an even number of tables, East–West skip one halfway. A Howell takes up to 16 pairs, and with two or three tables they share each round's boards.
- A member can name any free member as their partner, who doesn't have to agree, and either can withdraw the pair. A game keeps the names that they had when they signed up.
- The director's choices in "Start play" stay while pairs come and go. One that no longer suits is replaced by the nearest that does, and the dialog says so until they choose again. It isn't put back if the pairs change back. Scaling always stays. With fewer than 4 pairs, the dialog stays open and can't start play.
- The first press of "Seat the pairs" after any change to the pairs is stopped with a message.
- A director who is in a pair is told which, and what that limits, as they choose the movement. They can still start. They aren't warned if another director starts play.
- A name that can't fit wraps, on every screen that shows names. A word is split only if it's wider than its line or its column.
- Names needn't be unique. A director who shares one can add an initial, and old records then show it.
- Typing a member's whole name picks that member, so a guest needs a different one. Members who share a name have to be picked from the list, which gives the order in which they joined.
- A partner can be a guest with no account. If both are guests, the director settles their results.
- Someone whose invitation is deleted is a guest, under the same name, in any pair that they're in. Inviting them again makes a new account, which isn't in that pair.
- A disabled member isn't a guest. So their pair with a guest isn't marked "Guests", though neither can enter a score.
- The director can go back from play to sign-up until the first result is entered or set, even if it's then cleared. A result from a screen that still shows other pairs at that table is refused. Only a game that's in sign-up can be deleted.
- A game's date is only a label. The director starts and ends play, whatever the date.
