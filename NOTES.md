# Notes

## Open questions about the spec
None.

## Rules that must always hold
1. A win is worth three points and a tie one, and no team stands below a team that has fewer points.
2. Teams that are level on points are separated by the tiebreaks, in the director's order. When one separates some teams, those still level start the tiebreaks again among themselves.
3. Teams that no test separates share a place, and are marked for drawing lots. A draw never overrules a test.
4. Every team is in its pool's table once, and the sentence under it gives the real reason that it stands above the next.
5. A pool's table is never changed by a knockout score, or by another pool's.
6. Only an official or a director changes a score, and each change goes in the game's history under their name. That history is never rewritten.
7. In any game, a score is only saved for the teams that its official saw and typed it for. Nobody overwrites a newer score from an old screen, unless they've been warned of that score.
8. An official is never refused twice for the same change.
9. An official score is never lost by correcting another game, or by removing a team or a game.
10. A trial score never changes the official standings, and never stands in for an official score.
11. Nobody sees or changes another person's trial scores.
12. If officials enter just the scores that a coach tried, and nothing else changes, the official table is the one that the coach saw.
13. Only a director changes a tournament, its pools, its teams, its games, its tiebreaks or its knockout's size and schedule, and only a director ends or reopens play.
14. A pool game is between two different teams of one pool, and its teams never change while it has a score. Changing them happens whole or not at all, and alters nothing else about that game, any other game or the official places.
15. While play is ended, every pool game has a score.
16. Draws are offered, recorded and counted only while play is ended. A draw never counts once play has been reopened, whatever is played afterward.
17. The order that a director was shown, for a draw or the tiebreaks, is the order that's saved.
18. Once the knockout has started, each of its games has exactly the teams that the pool tables and the earlier results give it.

## Other rules
These are the ones that neither SPEC.md nor README.md gives. A game is a pool game, unless its line or its heading says otherwise.

### Tournaments, pools and teams
- A new tournament has one pool and no knockout. With one pool the standings say nothing of pools, and with no knockout they say nothing of going through.
- Pools are lettered from A, and each team is in one. A team that has a game can't change pools. Having fewer pools removes the last ones, and is refused if one of those has a team.
- Each pool has its own table, heading, progress, latest result, explanations, draws and Read aloud. The tiebreaks and the end of play are shared.
- Two teams in a tournament can't share a name, whatever its capitals, the spaces between its words, or any invisible marks.
- To remove a game or a team, its scores have to be cleared first. A game's history goes with it, so a director can erase one that way.
- Deleting a tournament deletes everything in it. That's refused if its set-up, teams, games or scores have changed since the director looked, but a draw that was recorded since can go unnoticed.

### Games
- Games are listed by round. A game's day and time are the venue's, and only for information, so a score can be entered before or after them.
- A round robin adds a game for each pair of teams in a pool that has none. Every pool's begin in the round after the tournament's last, and none is added if that would go past round 999.
- A director can give a game that has no score any two teams of one pool, even another pool's, or two that already have a game. That includes a game whose score was cleared. It keeps its address, and its position in the list.
- Saving the same teams in the same order changes nothing. For a game that has a score, even that is refused.
- If another director has changed a game's teams since the form was begun, the save is stopped, and shows their change.

### Scores, in pool games and knockout games
- A team scores from 0 to 99 goals in a game, and the ten-goal mercy rule isn't enforced.
- A score is said as "Owls 5, Bats 3". If either team's name ends in a digit, it's "USA 1 with 5 goals, Canada with 1 goal". Only digits are noticed, so "USA Two" and "USA II" get the short form.
- Each line of a history keeps the teams that it was entered for, even one that has since been removed. A change of teams isn't a line of its own.
- If someone else has changed a game's teams or its score since an official opened it, their next save or clear is refused with a warning. Each of those two has its own warning, and the next press works unless there has been another change.
  - A newer score's warning says who entered what, and leaves what was typed.
  - New teams' warning says who plays now, and empties the goals and any winner on extra throws. It's given even if the change has been undone, unless it never reached their screen.
  - A director's own change of teams only empties the goals.
  - A knockout game's teams stop nobody when they first become known, or when the same ones come back after being unknown.
- Goals that an official has typed and not saved are gone once they leave the game or reload it, and coming back opens it afresh.

### Tiebreaks
- Goal difference and goals scored count all of a team's games, even after the tiebreaks have started again.
- "Results among just the tied teams" are the points that each took from the games between them. Goals in those games aren't a further test. If they haven't all met, the games that have been played count, and the rest count for nothing.
- A new tournament starts with goal difference, then goals scored, then results among the tied teams. A director can reorder those, but can't leave one out.
- Teams that share a place are listed by name.
- In the lists for the tiebreaks and for a draw, each move by the arrow keys counts at once, and Escape only lets go of the row. Nothing is saved until the button is pressed.

### Ending play, and drawing lots
- While play is open, the standings and Read aloud say "Every game listed so far has been played." if that's so, and that lots wait if any teams share a place.
- A director can end play once there is a game and every game has a score. That changes no place. A tournament that has a knockout then says "Every pool game has been played."
- While play is ended, a score can be corrected, but not cleared. No team or game can be added or removed, and the pools can't change.
- People draw the lots, at the venue. The app never picks an order itself.
- A draw only counts while exactly its teams are level, so a correction can set it aside, and another can bring it back. A director can withdraw it.
- A pool's heading is "Final standings" only when play is ended and no lots remain to be drawn in that pool.
- Before reopening play discards the draws, the director is warned if there are any, even one that has been set aside.
- A tournament that was saved before play could be ended opens with play ended only if a draw was deciding a place. A draw that wasn't is dropped, so no place changes.

### Trials, and what a team needs
- Each person has one trial for each tournament, which is saved with their account. Once a game has an official score, a trial score for it is set aside, and it comes back if the official one is cleared.
- A trial score stays with the two teams that it was tried for, and is refused if the game has others by then. If they're turned round, each keeps its goals. If either is replaced, it's set aside with no notice, and it comes back if they do.
- What a team needs is worked out within its pool, for its next unplayed game, over every score up to 20 goals a side. If it has no games left, the coach is only told that other games may still move it while one in its own pool has no official score, whatever they've tried.
- A team's next game is the first of its unplayed games in this order. Those that have a day come first: by day, then time, with no time last, and then round. The rest follow as they're listed.

### Who goes through
- The pools share a knockout's places equally, so four pools can't have a knockout of two.
- A team is "in a place to go through" if its place is above the line however lots fall. Teams that share a place across the line are "level for a place to go through".
- Seeds go by place and then pool: A1, B1, A2, B2 and so on. One whose place is shared or empty is "not settled", even if all who share it go through. With one pool, a seed is said as "1st in the standings".
- Eight play 1 against 8, 4 against 5, 2 against 7, and 3 against 6. The first two winners meet, as do the last two. Four play 1 against 4, and 2 against 3. Semifinal losers play for bronze. Two play only a final.
- Until the knockout starts, the standings and trials show its first pairings as they stand.

### The knockout and its games
- A director starts it once play is ended and every seed is settled, and can cancel it while none of its games has a score. Doing either twice changes nothing.
- Once it has started, the standings and the list of games both link to it. Resizing it, reopening play, and any change that would alter or unsettle a seed are then refused.
- Each game is listed in a sentence that says why its teams are there, such as "Final: Moles, who beat Owls, against Hares, who beat Bats".
- A director can set a game's day and time once the knockout has started, whether or not its teams are known.
- Canceling erases nothing. If it's started again, each game has the day, time and history that it had.
- A game takes a score once both its teams are known, and can't be tried. The score includes overtime. A level one has to name who won on extra throws, and no other may.
- Changing or clearing a game's winner is refused while a game that it feeds has a score. Otherwise those games follow at once, and keep their day and time.
- Gold and silver are named once the final has a score, and bronze once its own game has. The list of tournaments then gives the champion, and until then the leaders of each pool that has played a game.
