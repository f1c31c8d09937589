# Reviews

## 2027-01-09, at 2c2fd05
Six bugs were found. The first two save the wrong official score with no warning. None is in the tables, the seeds or who may do what.

### What was tried
Everything ran on the built server, by direct calls or in Chromium. These were all right:
- The official and trial places of 300 random tournaments, against a separate model. They had one, two or four pools, any order of tiebreaks, and games whose teams were changed.
- 100 races between scores and changes of teams, a kill and a restart, and a visitor, a coach and an official making calls above their roles.
- 24 teams and 600 games with the longest names, on a phone too, and deleting that tournament. Odd names and dates.
- A newer score arriving during a restart, a reload, an ended session, or before the page's script had loaded. Nine tabs at once.
- Following a link, trying a score, ending play and starting the knockout during a reading, with a stand-in voice. Nothing hung.

A real voice, a screen reader and data from earlier releases weren't tried.

### Bugs, worst first
**1. Goals that were typed earlier overwrite a newer score, once the official has looked at another screen.**
- **Input:** An official opens Owls against Bats, types 6 and 2, and follows the link to Standings without saving. Someone else enters Owls 3, Bats 3. The official presses Back, or returns by links. Their 6 and 2 have been put back, and they press Save score.
- **Right:** The save is refused once, and they're told who entered what, as it is if they stay on the screen. SPEC.md says that an official can't overwrite a newer score from an old screen (rule 8).
- **Seen:** "Saved: Owls 6, Bats 2.", at the first press. The scoreboard did show the newer score, but nothing warned of it. A knockout game does the same. It happened in 15 of 15 repeats, though one other try by Back, on a busy machine, was refused.

**2. If a game's teams are changed and changed back, goals are saved for the wrong teams.**
- **Input:** An official has Owls against Bats open. A director turns it round. The official types 6 in "Goals for Owls" and 2 in "Goals for Bats". The director turns it back, and the official presses Save score.
- **Right:** The save is refused, and the goals are emptied. NOTES.md says so of any change of teams since the official opened the game.
- **Seen:** "Saved: Owls 2, Bats 6.", so the loser gets the win. If Bats are replaced by Foxes and then put back, the goals typed for Foxes go to Bats.
- **In the knockout:** The final is open as Owls against Hares. A correction to semifinal 2 makes it Owls against Bats, and the official types Owls 2, Bats 6. The correction is undone, and they save. That gave Owls 2, Hares 6, and gold to Hares.

**3. A knockout game's form misses three of its safeguards.** NOTES.md says that if a game's teams have changed since an official opened it, their next save is refused and their goals are emptied. Rule 8 covers a newer score.
- **a. Input:** An official opens the final before its teams are known, and goes offline. Others enter semifinal 2, and then the final as Owls 9, Hares 0. The official comes back online, and saves Owls 1, Hares 2. **Right:** It's refused once. **Seen:** It replaced the score at the first press, though the page did show that score by then.
- **b. Input:** The final is open as Owls against Hares. Semifinal 2 is cleared, and then entered the other way. The official types a score and saves. **Right:** It's refused once, and they're told who plays now. **Seen:** It was saved for Owls against Bats at the first press.
- **c. Input:** The official types Owls 2, Hares 6 in the final. Others correct semifinal 2, and enter Owls 1, Bats 0 in the final. The official presses Clear score, and is told "This game is now Owls against Bats." **Right:** The goals are emptied, as they are in a pool game. **Seen:** They stayed. After one more warning, about the newer score, Save score gave Owls 2, Bats 6.

**4. A coach is told that another pool's games may move their team.**
- **Input:** Pool A has just Owls 2, Bats 1. The only unplayed game is Hares against Moles, in Pool B. A coach chooses Owls under "What does your team need?"
- **Right:** It doesn't say that they may move, since no other pool's score changes a table (rule 17).
- **Seen:** "That team has no games left, but the other games may still move it."

**5. An official is refused twice for one thing.**
- **a. Input:** They press Save score in the final while offline, semifinal 2's winner is corrected, and they come back online. They're told "This game is now Owls against Bats.", type the goals for those teams, and save. **Right:** It's saved, as in a pool game. **Seen:** The same refusal, and the goals were emptied again.
- **b. Input:** They press Save score in a pool game while offline. Someone else enters 5 to 5, and corrects it to 5 to 6. Back online, they're told of Owls 5, Bats 6, and press again. **Right:** "Pressing again then replaces that score" (NOTES.md). **Seen:** The same refusal. The third press saved it.

**6. A tournament is deleted although a draw was recorded since the director looked.**
- **Input:** Owls have beaten Bats and Foxes 2 to 1, and play is ended. A director opens Set up. The draw for 2nd place is recorded elsewhere, and they then delete the tournament.
- **Right:** It's refused, since NOTES.md says that it is if anything in the tournament has changed.
- **Seen:** It was deleted.

### For the owner to decide
Each of these was seen, and may be deliberate.
- **A recorded draw can be lost for good.** Two teams draw lots. Mistaken corrections make a third level with them, and those three draw. Once the scores are put right, the first draw is gone, and its teams have to draw again. Nobody is warned, as they are on reopening play.
- **A director can erase a score's history,** by clearing it and removing the game. Removing a team can now erase other teams' history too: clear Owls 5, Bats 3, change that game to Foxes against Lynx, and remove Lynx.
- **Start can turn into Cancel under a director's finger.** If another director starts the knockout first, Enter on the same button cancels it, without asking.
- **A trial score is set aside with no notice** when one of its teams is replaced. The coach is told "You haven't tried a score yet", and isn't offered a way to clear it. It counts again if the team comes back.
- **A reading carries on with the old table** after a score has changed it, and doesn't say so. This was seen in a trial.
- **What a team needs stops at 20 goals a side,** though a score may go to 99. A team that was told that a win by 1 goal leaves it 2nd came 1st by winning 22 to 21. The screen does give the limit.
- **"USA II 5, Canada 1"** is hard to follow by ear, as README.md allows.

## 2027-01-09, again, at df39386
This review looked where the one above didn't. It found one more bug, which can put the wrong team through to the knockout. The code is the same, so the six above are still open.

### What was tried
Everything ran on the built server, by direct calls or in Chromium. These were all right:
- About 100 tournaments saved by each of three earlier releases (9dc4224, f857028 and a373eb2), with draws, trials and histories. They read the same after a kill and an upgrade, and after their unplayed games were turned round. A score form left open through the upgrade asked for a reload.
- What a team needs, for 183 teams against a separate model, with trial scores and the wording of each range.
- Joining, invitations, used and withdrawn links, changing a password, demotion with a screen open, two coaches on one browser, 1,100 accounts, and restarts with another ADMIN_EMAIL.
- Double clicks, lost replies, typing or leaving during a slow save, a change behind a confirmation, two directors changing one game's teams, three minutes offline, and 200 readers at once.
- Six time zones and languages, odd text for goals, bad addresses, sorting the figures, canceling and resizing a knockout of eight, and ten screens at 320 pixels wide.

A real voice and a screen reader still haven't been tried. Nor have backups, since the tools for `stet deploy docker` weren't installed.

### The bug
**7. A draw is recorded in another order than the screen shows, after following the screen's instructions.** The order of the tiebreaks has the same fault.
- **a. Input:** Owls have beaten Bats and Foxes 2 to 1, there's a knockout of 2, and play is ended. Foxes win the draw. The card says "Drag a team, or press its handle and use the arrow keys." The director presses Foxes' handle, by a click or Enter, and then the up arrow. With Foxes now on top, they click "Record this order".
- **Right:** Foxes are 2nd, since that's the order that was shown. Or else nothing is recorded, and they're told to finish the move.
- **Seen:** "The draw's order was Bats, then Foxes.", every time, and Bats are in the final. Nothing says that the move was undone. Once the knockout has started, withdrawing that draw is refused.
- **b. Input:** On Set up, they move Goals scored to the top in the same way, and click "Save order". **Right:** Goals scored comes first, or the save is stopped. **Seen:** "The standings now use this order.", while the list jumps back, and goal difference stays first.
- Tabbing toward the button undoes the move too. Dragging works, and so does pressing Enter after the arrows, but only a screen reader is told that a row has to be dropped.

### For the owner to decide
Each of these was seen, and may be deliberate.
- **Swapping two teams' names sends typed goals to the other name.** An official types Owls 6, Bats 2, and a director then swaps those names by renaming. One press gives "Saved: Bats 6, Owls 2." Is that a score for teams that they didn't see (rule 18)?
- **Removing a team removes a game that it was given since the director looked.** While one director is asked "Remove Hares?", another changes Owls against Bats to Owls against Hares. The removal isn't stopped, and that game goes too.
- **A disabled director's invitations still work.** One who had invited a second address as a director could accept that afterward. It does show in the list of people.
- **Anyone can join as "The director",** which is the first director's name, and no member's name can be changed. A score's history gives only the name.
- **Play can be ended while a pool has teams but no games.** That pool says "No games have been listed yet.", and is offered lots for 1st place.
- **What a team needs has no Read aloud,** and isn't marked for a screen reader to announce when a team is chosen.
- **A name that ends in a period gets another,** as in "Gold goes to Blind S.C.."
