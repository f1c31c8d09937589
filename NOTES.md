# Notes

## Open questions about the spec
None.

## Who may do what
| | Visitor | Coach | Official | Director |
|-|-|-|-|-|
| Read the standings, the games, the knockout and each score's history | yes | yes | yes | yes |
| Try scores for unplayed pool games, in private | | yes | yes | yes |
| Enter, correct and clear official scores | | | yes | yes |
| List teams and games, change a pool game's teams, set the pools and the knockout, order the tiebreaks, end and reopen play, record a draw, start and cancel the knockout, and give out roles | | | | yes |

Anyone who joins is a coach. A role holds for every tournament on the server.

## Rules that must always hold
1. A win is worth three points and a tie one, and no team stands below a team that has fewer points.
2. Teams that are level on points are separated by the tiebreaks, in the director's order.
3. When a tiebreak separates some teams, those still level start the tiebreaks again among themselves.
4. Teams that no test separates share a place, and are marked for drawing lots. A draw never overrules a test.
5. Every team is in its pool's table once, and the sentence under it gives the real reason that it stands above the next.
6. A trial score never changes the official standings, and never stands in for an official score.
7. Nobody sees or changes another person's trial scores.
8. Nobody overwrites a newer score from an old screen.
9. Only an official or a director changes a score, and each change goes in the game's history under their name. That history is never rewritten.
10. Only a director changes a tournament, its pools, its teams, its games, its tiebreaks or its knockout's size and schedule. No request is excused.
11. A pool game is between two different teams of one pool, and its teams never change while it has a score. Changing them happens whole or not at all, and leaves its round, day and time, the number of games, every other game and the official places as they were.
12. An official score is never lost by removing a team or a game.
13. Only a director ends or reopens play, and while it's ended every pool game has a score.
14. Draws are offered, recorded and counted only while play is ended. A draw never counts once play has been reopened, whatever is played afterward.
15. If officials enter just the scores that a coach tried, and nothing else changes, the official table is the one that the coach saw.
16. Once the knockout has started, each of its games has exactly the teams that the pool tables and the earlier results give it.
17. A pool's table is never changed by a knockout score, or by another pool's.
18. No correction loses another game's score, and no score is saved for teams that its official didn't see.
19. In any game, typed goals are only saved for the teams that they were typed for, and never over a score that arrived afterward, unless the official has been warned of it.
20. An official is never refused twice for the same change.
21. The order that a director was shown, for a draw or the tiebreaks, is the order that's saved.

## Other rules
Here a game is a pool game. The knockout's have their own section.
- Goal difference and goals scored count all of a team's games, even after the tiebreaks have started again.
- "Results among just the tied teams" are the points that each took from the games between them. Goals in those games aren't a further test. If they haven't all met, the games that have been played count, and the rest count for nothing.
- People draw the lots, at the venue. The app never picks an order itself.
- A tournament has up to 24 teams and 600 games, over all its pools. A team scores from 0 to 99 goals in a game, and the ten-goal mercy rule isn't enforced.
- Two teams in a tournament can't share a name, whatever its capitals, the spaces between its words, or any invisible marks.
- Teams that share a place are listed by name.
- A director can reorder the tiebreaks at any time, but can't leave one out. A new tournament starts with goal difference, then goals scored, then results among the tied teams.
- In the lists for a draw and for the tiebreaks, each move by the arrow keys counts at once, and Escape only lets go of the row. Nothing is saved until the button is pressed.
- A game's day and time are the venue's, and only for information. A score can be entered before or after them.
- A round robin adds a game for each pair of teams in a pool that has none. Every pool's begin in the round after the tournament's last.
- To remove a game or a team, its scores have to be cleared first. A game's history goes with it, so a director can erase one that way. Deleting a whole tournament deletes everything in it, and is refused if any of that has changed since the director looked.
- Each person has one trial for each tournament, which is saved with their account. Once a game has an official score, a trial score for it is set aside, and it comes back if the official one is cleared.
- A director can end play once there is a game and every game has a score. That changes no place.
- While play is ended, adding or removing a team or a game, changing the pools, and clearing a score, are refused. Everything else still works until the knockout starts, including correcting a score.
- A draw only counts while exactly its teams are level, so a correction can set it aside, and another can bring it back. A director can withdraw it.
- Reopening play discards every draw for good. The director is warned first if there are any, even one that has been set aside.
- A pool's heading is "Final standings" only when play is ended and no lots remain to be drawn in that pool.
- While play is open, the standings and Read aloud say "Every game listed so far has been played." if that's so, and that lots wait if any teams share a place.
- Tournaments that were saved before play could be ended open with the places that they had. One opens with play ended only if a draw was deciding a place. A draw that wasn't is dropped.
- What a team needs is worked out within its pool, for its next unplayed game, over every score up to 20 goals a side. If it has no games left, the coach is only told that other games may still move it while one in its own pool has no official score, whatever they've tried.
- If someone else has changed a score since an official opened its game, their next save or clear is refused, and they're told who entered what. Pressing again then replaces that score, unless it has changed since the refusal. New teams and a newer score are two changes, and each has its own warning.
- Goals that an official has typed and not saved are gone once they leave the game or reload it, and coming back opens it afresh. The same goes for a knockout game.
- A score's history shows everyone the name of the official who entered it. Two people may share a name.

## Changing a game's teams
- A director can give a game that has no score any two teams of one pool, even another pool's, or two that already have a game. That includes a game whose score was cleared. It keeps its address, and its position in the list.
- Saving the same teams in the same order changes nothing. For a game that has a score, even that is refused.
- If another director has changed the teams since the form was begun, the save is stopped, and shows their change.
- Each line of the game's history keeps the teams that it was entered for, even one that has since been removed. The change of teams isn't a line of its own.
- A trial score stays with the two teams that it was tried for. If they're turned round, each keeps its goals. If either is replaced, it's set aside with no notice, and it comes back if they do.
- If someone else has changed the teams since an official opened the game, their next save is refused, they're told who plays now, and the goals that they typed are emptied. That holds even if the change has been undone, unless it never reached their screen. A director's own change only empties the goals.
- A trial score that's sent for other teams than the game has is refused too.

## Pools
- A tournament has one, two or four pools, lettered from A, and each team is in one. New and saved tournaments have one pool and no knockout, and their standings say nothing of pools or of going through.
- A team that has a game can't change pools. Having fewer pools removes the last ones, and is refused if one of those has a team.
- Each pool has its own table, heading, progress, latest result, explanations, draws and Read aloud. The tiebreaks and the end of play are shared.

## Who goes through
- A knockout has 2, 4 or 8 teams, and the pools share its places equally. So four pools can't have a knockout of two.
- A team is "in a place to go through" if its place is above the line however lots fall. Teams that share a place across the line are "level for a place to go through".
- Seeds go by place and then pool: A1, B1, A2, B2 and so on. One whose place is shared or empty is "not settled", even if all who share it go through. With one pool, a seed is said as "1st in the standings".
- Eight play 1 against 8, 4 against 5, 2 against 7, and 3 against 6. The first two winners meet, as do the last two. Four play 1 against 4, and 2 against 3. Semifinal losers play for bronze. Two play only a final.
- Once play is ended, a tournament that has a knockout says "Every pool game has been played."
- Until the knockout starts, the standings and trials show its first pairings as they stand.

## The knockout
- A director starts it once play is ended and every seed is settled, and can cancel it while none of its games has a score. Doing either twice changes nothing.
- Once it has started, the standings and the list of games both link to it.
- A director can set a game's day and time once the knockout has started, whether or not its teams are known.
- Canceling erases nothing. If it's started again, each game has the day, time and history that it had.
- Once it has started, resizing it, reopening play, and any change that would alter or unsettle a seed are refused. Other corrections still work.
- A game takes a score once both its teams are known, and can't be tried. The score includes overtime. A level one has to name who won on extra throws, and no other may.
- Changing or clearing a game's winner is refused while a game that it feeds has a score. Otherwise those games follow at once, and keep their day and time. History keeps the teams that each score was entered for.
- A game's form warns of a newer score or other teams just as a pool game's does, and empties the winner on extra throws along with the goals. That holds even if its teams weren't known when it was opened, or for a while since. Teams that become known for the first time stop nobody, and nor do the same ones coming back.
- Gold and silver are named once the final has a score, and bronze once its own game has. The list of tournaments then gives the champion, and until then the leaders of each pool that has played a game.
