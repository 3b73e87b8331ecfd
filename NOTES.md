# Notes
A *game* is one evening's play, and a *board* is a numbered deal. A board's *traveller* is the list of its results.

## Open questions
- **Should a disabled member count as a guest?** We say no, since they can be enabled again. So a pair of a disabled member and a guest isn't marked "Guests", though neither can enter a score.
- **Should the record say "not played" when a director gives such a board a score?** It says that the board had "no result", as saved records always have. Only a clearing's line starts from "not played".

## Who may see and do what
- **A visitor** can only join or sign in.
- **A member** sees the club's games, the members' names, the pairs and where they sit. They can sign up with a partner, and withdraw, until play starts. When it has ended, they see every counted result and the standings.
- **A pair** enters results at their own table, and confirms or disputes their opponents' entries. Either partner can act for the pair.
- **A director** sets up games, adds and removes pairs, starts and ends play, and sets or corrects any result. During play, they can clear a settled result wherever they could correct it. They can also invite and disable members.
- **An admin** is a director who can also give out roles.

## Rules that always hold
1. On each deal, a pair gets two points for each pair that they beat who sat in the same direction, and one for each tie.
2. Opponents' points on a deal add up to its maximum.
3. A deal that a pair didn't play is left out of their percentage.
4. Pairs are ranked by their exact percentage of the points available to them. Equal pairs share a place.
5. A result counts only once the opponents have confirmed it, or a director has set it. Nobody confirms their own pair's entry, and what's confirmed is just what was entered.
6. Only the two pairs at a table can enter its result, and only during play.
7. A result is *settled* once it counts or is marked as not played, and then only a director can change or clear it. Every such change is recorded, with who made it, when, and the score before and after, and the record is never altered.
8. During play, a pair can't see a deal's other results until their own is confirmed. Every deal opens to the club when play ends. An unconfirmed entry is only ever shown to its own table and to directors, even in the record of a change that replaced it.
9. Nobody sees the standings until play ends, not even a director, and play that has ended never starts again. What someone can work out by watching is an accepted limit.
10. Nobody is in two pairs in one game, and no pair or table plays a deal twice.
11. The pairs, their seats and the movement don't change during or after play. A result goes only if a director clears it, during play and once it's settled. It then counts for nobody, and its deal is closed to that table's pairs until they have a result that counts.
12. Only a director can set up, start, end or delete a game. A member can add or remove only their own pair.
13. A director who is playing is a pair first. During play, they can see, correct or clear a deal's results only while their own result on it counts. That goes for every table, including their own.

## Other rules
- During play, a pair's traveller doesn't say who made the other results, since the standings could be added up from that. A director's does. A pair may still work it out, from the seating or from when each result appears.
- Other pairs' scorecards open when play ends.
- The record of a change gives the director's present name, and the one that they had at the time if that differs.
- A result is entered as points, or as a contract that the app scores by the board's usual vulnerability. Points are a multiple of 10, up to 7,600 either way, and 0 is a deal that was passed out.
- A table may enter a board from any round, since tables run early and late.
- A pair can change their own entry until it's confirmed. To replace their opponents', they dispute it first. They can still confirm an entry that they've disputed.
- The director can end play while results are missing or unconfirmed. Those are left out, and the standings say how many, until a director has settled them.
- All the pairs are ranked together. In a Mitchell, each also has a place in their own direction.
- Once the director has marked a deal as not played, only a director can give it a result, or clear that mark.
- A cleared result is counted as missing, and its pairs enter and confirm it in the usual way. The record says "cleared", with an optional reason, and earlier records stay.
- A deal that was played fewer times has a smaller maximum. It isn't scaled up, and there are no 60% or 40% awards.
- A deal with just one result has no points available, so those that only one table plays in a short Howell count for nothing. A pair with no points available at all has no percentage and no place.
- A game has 4 to 36 pairs and at most 36 boards, and is planned for more than half of its movement's rounds. With an odd number of pairs, one sits out each round.
- A Mitchell needs at least 5 pairs, and at least 3 rounds if a pair sits out. With an even number of tables, East–West skip one halfway. A Howell takes up to 16 pairs, and with two or three tables they share each round's boards.
- A member can name any free member as their partner, who doesn't have to agree, and either can withdraw the pair. A game keeps the names that they had when they signed up.
- A director who is in a pair is told which, and what that limits, as they choose the movement. They can still start. They aren't warned if another director starts play.
- Names needn't be unique. A director who shares one can add an initial, and old records then show it.
- Typing a member's whole name picks that member, so a guest needs a different one. Members who share a name have to be picked from the list, which gives the order in which they joined.
- A partner can be a guest with no account. If both are guests, the director settles their results.
- Someone whose invitation is deleted is a guest, under the same name, in any pair that they're in. Inviting them again makes a new account, which isn't in that pair.
- The director can go back from play to sign-up until the first result is entered or set, even if it's then cleared. A result from a screen that still shows other pairs at that table is refused. Only a game that's in sign-up can be deleted.
- A game's date is only a label. The director starts and ends play, whatever the date.
