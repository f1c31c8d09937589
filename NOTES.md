# Notes

## Open questions about the spec
- **Which games count toward goal difference and goals scored in a tiebreak?** All of a team's games, even after the tiebreaks have started again. Only "results among just the tied teams" is limited to the games between them.
- **What are "results among just the tied teams"?** The points that each took from the games between them, at three for a win and one for a tie. Goals in those games aren't a further test.
- **What if the tied teams haven't all met yet?** The games between them that have been played count, and the rest count for nothing.
- **Who draws the lots?** People do, at the venue. The app never picks an order itself, but a director can record the one that was drawn.
- **Should a draw count again after more games?** Today it does, if the same teams end level again. Until then it's hidden and can't be withdrawn, and a coach's trial says that those teams would draw lots. The alternative is to drop a draw whenever a game is added or a score changes, though correcting any score would then mean drawing again.
- **When is a tournament over?** Today it's whenever every listed game has a score. A director who lists a round at a time sees "Final standings" after each, and is offered a draw. The alternative is for a director to declare it over.
- **Which is a team's next game, if one is postponed?** Today it's the one in the earliest round, even if a later round's is on an earlier day. The alternative is to go by the day.
- **May a director erase a game's history?** Today they can, by clearing its score, removing the game and adding it again. The alternative is to keep any game that has ever had a score.
- **How should a score be said if a team's name ends in a number?** Today it's "USA 1 5, USA 2 3", which is hard to follow by ear. The alternative is "USA 1 scored 5, USA 2 scored 3".
- **Should two people be able to share a name?** Today they can, and everyone who's added by ADMIN_EMAIL is "The director", so a history may not say which of them entered a score. The alternative is to make names unique, and let people change theirs.

## Who may do what
| | Visitor | Coach | Official | Director |
|-|-|-|-|-|
| Read the standings, the games and each score's history | yes | yes | yes | yes |
| Try scores for unplayed games, in private | | yes | yes | yes |
| Enter, correct and clear official scores | | | yes | yes |
| List teams and games, order the tiebreaks, record a draw, and give out roles | | | | yes |

Anyone who joins is a coach. A role holds for every tournament on the server.

## Rules that must always hold
1. A win is worth three points and a tie one, and no team stands below a team that has fewer points.
2. Teams that are level on points are separated by the tiebreaks, in the director's order.
3. When a tiebreak separates some teams, those still level start the tiebreaks again among themselves.
4. Teams that no test separates share a place, and are marked for drawing lots. A draw never overrules a test.
5. Every team is in the table once, and the sentence under it gives the real reason that it stands above the next.
6. A trial score never changes the official standings, and never stands in for an official score.
7. Nobody sees or changes another person's trial scores.
8. Nobody overwrites a newer score from an old screen.
9. Only an official or a director changes a score, and each change goes in the game's history under their name. That history is never rewritten.
10. Only a director changes a tournament, its teams, its games or its tiebreaks.
11. A game is between two different teams of its tournament, and its teams never change.
12. An official score is never lost by removing a team or a game.

## Other rules
- A tournament has up to 24 teams and 600 games. A team scores from 0 to 99 goals in a game, and the ten-goal mercy rule isn't enforced.
- Two teams in a tournament can't share a name, whatever its capitals, the spaces between its words, or any invisible marks.
- Teams that share a place are listed by name.
- A director can reorder the tiebreaks at any time, but can't leave one out. A new tournament starts with goal difference, then goals scored, then results among the tied teams.
- A game's day and time are the venue's, and only for information. A score can be entered before or after them.
- A round robin adds a game for each pair of teams that has none, in rounds after the last.
- To remove a game or a team, its scores have to be cleared first. A game's history goes with it. Deleting a whole tournament deletes everything in it, and is refused if any of that has changed since the director looked.
- Each person has one trial for each tournament, which is saved with their account. Once a game has an official score, a trial score for it is set aside, and it comes back if the official one is cleared.
- A draw can be recorded once every game has been played. It only counts while that's still so, and exactly its teams are level. A director can withdraw it.
- What a team needs is worked out for its next unplayed game, over every score up to 20 goals a side.
- If someone else has changed a score since an official opened its game, their next save or clear is refused, and they're told who entered what. Pressing again then replaces that score.
- A score's history shows everyone the name of the official who entered it.
