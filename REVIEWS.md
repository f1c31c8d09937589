# Reviews

## 2027-01-09, at 2c2fd05
Six bugs were found. The first two save the wrong official score with no warning. None is in the tables, the seeds or who may do what.

### What was tried
Everything ran on the built server, by direct calls or in Chromium. These were all right:
- The official and trial places of 300 random tournaments, against a separate model. They had one, two or four pools, any order of tiebreaks, and games whose teams were changed.
- 100 races between scores and changes of teams, a kill and a restart, and a visitor, a coach and an official making calls above their roles.
- 24 teams and 600 games with the longest names, on a phone too, and deleting that tournament. Odd names and dates.
- A newer score arriving during a restart, a reload, an ended session, or before the page's script had loaded. Nine tabs at once.
- Following a link, trying a score, ending play and starting the knockout during a reading, with a stand-in voice. Nothing hung.

A real voice, a screen reader and data from earlier releases weren't tried.

### Bugs, worst first
**1. Goals that were typed earlier overwrite a newer score, once the official has looked at another screen.**
- **Input:** An official opens Owls against Bats, types 6 and 2, and follows the link to Standings without saving. Someone else enters Owls 3, Bats 3. The official presses Back, or returns by links. Their 6 and 2 have been put back, and they press Save score.
- **Right:** The save is refused once, and they're told who entered what, as it is if they stay on the screen. SPEC.md says that an official can't overwrite a newer score from an old screen (rule 8).
- **Seen:** "Saved: Owls 6, Bats 2.", at the first press. The scoreboard did show the newer score, but nothing warned of it. A knockout game does the same. It happened in 15 of 15 repeats, though one other try by Back, on a busy machine, was refused.

**2. If a game's teams are changed and changed back, goals are saved for the wrong teams.**
- **Input:** An official has Owls against Bats open. A director turns it round. The official types 6 in "Goals for Owls" and 2 in "Goals for Bats". The director turns it back, and the official presses Save score.
- **Right:** The save is refused, and the goals are emptied. NOTES.md says so of any change of teams since the official opened the game.
- **Seen:** "Saved: Owls 2, Bats 6.", so the loser gets the win. If Bats are replaced by Foxes and then put back, the goals typed for Foxes go to Bats.
- **In the knockout:** The final is open as Owls against Hares. A correction to semifinal 2 makes it Owls against Bats, and the official types Owls 2, Bats 6. The correction is undone, and they save. That gave Owls 2, Hares 6, and gold to Hares.

**3. A knockout game's form misses three of its safeguards.** NOTES.md says that if a game's teams have changed since an official opened it, their next save is refused and their goals are emptied. Rule 8 covers a newer score.
- **a. Input:** An official opens the final before its teams are known, and goes offline. Others enter semifinal 2, and then the final as Owls 9, Hares 0. The official comes back online, and saves Owls 1, Hares 2. **Right:** It's refused once. **Seen:** It replaced the score at the first press, though the page did show that score by then.
- **b. Input:** The final is open as Owls against Hares. Semifinal 2 is cleared, and then entered the other way. The official types a score and saves. **Right:** It's refused once, and they're told who plays now. **Seen:** It was saved for Owls against Bats at the first press.
- **c. Input:** The official types Owls 2, Hares 6 in the final. Others correct semifinal 2, and enter Owls 1, Bats 0 in the final. The official presses Clear score, and is told "This game is now Owls against Bats." **Right:** The goals are emptied, as they are in a pool game. **Seen:** They stayed. After one more warning, about the newer score, Save score gave Owls 2, Bats 6.

**4. A coach is told that another pool's games may move their team.**
- **Input:** Pool A has just Owls 2, Bats 1. The only unplayed game is Hares against Moles, in Pool B. A coach chooses Owls under "What does your team need?"
- **Right:** It doesn't say that they may move, since no other pool's score changes a table (rule 17).
- **Seen:** "That team has no games left, but the other games may still move it."

**5. An official is refused twice for one thing.**
- **a. Input:** They press Save score in the final while offline, semifinal 2's winner is corrected, and they come back online. They're told "This game is now Owls against Bats.", type the goals for those teams, and save. **Right:** It's saved, as in a pool game. **Seen:** The same refusal, and the goals were emptied again.
- **b. Input:** They press Save score in a pool game while offline. Someone else enters 5 to 5, and corrects it to 5 to 6. Back online, they're told of Owls 5, Bats 6, and press again. **Right:** "Pressing again then replaces that score" (NOTES.md). **Seen:** The same refusal. The third press saved it.

**6. A tournament is deleted although a draw was recorded since the director looked.**
- **Input:** Owls have beaten Bats and Foxes 2 to 1, and play is ended. A director opens Set up. The draw for 2nd place is recorded elsewhere, and they then delete the tournament.
- **Right:** It's refused, since NOTES.md says that it is if anything in the tournament has changed.
- **Seen:** It was deleted.

### For the owner to decide
Each of these was seen, and may be deliberate.
- **A recorded draw can be lost for good.** Two teams draw lots. Mistaken corrections make a third level with them, and those three draw. Once the scores are put right, the first draw is gone, and its teams have to draw again. Nobody is warned, as they are on reopening play.
- **A director can erase a score's history,** by clearing it and removing the game. Removing a team can now erase other teams' history too: clear Owls 5, Bats 3, change that game to Foxes against Lynx, and remove Lynx.
- **Start can turn into Cancel under a director's finger.** If another director starts the knockout first, Enter on the same button cancels it, without asking.
- **A trial score is set aside with no notice** when one of its teams is replaced. The coach is told "You haven't tried a score yet", and isn't offered a way to clear it. It counts again if the team comes back.
- **A reading carries on with the old table** after a score has changed it, and doesn't say so. This was seen in a trial.
- **What a team needs stops at 20 goals a side,** though a score may go to 99. A team that was told that a win by 1 goal leaves it 2nd came 1st by winning 22 to 21. The screen does give the limit.
- **"USA II 5, Canada 1"** is hard to follow by ear, as README.md allows.
