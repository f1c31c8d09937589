# Goalball Standings

A goalball tournament table that explains every tiebreak in sentences fit to read aloud:

> Winning the game between them 7 to 5 puts Northern Lights above Riverside Rollers, with both level on 9 points, after goal difference split a larger tie and the tiebreaks started again.

- **Anyone** can follow the standings and the knockout live, hear them in the device's voice, and read each tie's working step by step.
- **Coaches** try scores for unplayed pool games in private, and ask what their team needs from its next game.
- **Officials** enter and correct scores. Every change is kept in the game's history.
- **Directors** list teams and games, put a game's teams right, set the pools and the knockout, order the tiebreaks, end and reopen play, record the drawing of lots, start the knockout, and give out roles. They can also demote or disable each other.

A tournament has one, two or four pools, each with its own table, and may end in a knockout of 2, 4 or 8 teams. A director chooses both on the Set up screen. Below, a game is a pool game unless it's called a knockout game.

While a game has no score, a director can change its teams on its own screen, and it keeps its round, day and time.

Once the last game has a score, a director ends play from the standings. Only then can lots be recorded, or the standings be final. Reopening play discards every draw.

When every seed is settled, a director starts the knockout, from the standings or from its own screen. That lists each game in a sentence, such as "Final: Moles, who beat Owls, against Hares, who beat Bats", and names the medalists.

A team's next game is the first of its unplayed games in this order. Those that have a day come first: by day, then time, with no time last, and then round. The rest follow as they're listed. The list of games always goes by round.

A score is said as "Owls 5, Bats 3". If either team's name ends in a digit, it's "USA 1 with 5 goals, Canada with 1 goal". Only digits are noticed, so "USA Two" and "USA II" get the short form.

NOTES.md has the other rules, and what was decided where the spec is silent.

## Starting it
    ADMIN_EMAIL=you@example.com ADMIN_PASSWORD=a-long-password stet run --watch

Open http://127.0.0.1:8081, sign in as that director, and load the sample tournaments. Anyone else who joins is a coach, until a director gives them another role on the People screen. `stet run` prints the mail that it would send. It needs Node 22.15 or later, and so do the tests, which also use Chromium and Python 3.

    stet prove --thorough
    stet test --thorough --scripts

## What's proved
The proofs are about the server's calls, and only those that return. They rely on Stet's store to keep its tables, and on each caller having the right role. Signing in and giving out roles are only tested.

Nothing about the page is proved. Where a rule below says what a screen had or sent, it's only tested that this is what the person saw. That goes for the score form's warnings, and for the order of a draw or the tiebreaks.

**Each pool's table** that the official and trial queries send, for any teams, games and order of tiebreaks (src/table_spec.stet and src/ranking_spec.stet):
- It's worked out from just that pool's teams and games, the tournament's tiebreaks, and each game's latest score. Recorded draws only count while play is ended. A game counts in its first team's pool, and that the second is there too is checked on every change.
- Saving a knockout score doesn't change the official standings, and another pool's scores don't change a pool's table (src/pools_apart.stet).
- Each of the pool's teams has one row, whose wins, ties, losses, goals and points are those of its games, at three for a win and one for a tie. None is below a team that has fewer points.
- Goal difference and goals scored count all of a team's games. Results among the tied teams count the points from games between just those that are still level.
- The first test that splits a group decides, in the director's order, and the teams that it leaves level start again among themselves. A team's place is one more than the number that stand above it by that rule.
- Two teams share a place exactly when nothing separates them, and just those are marked for drawing lots.
- A team is marked as going through exactly when it would however lots fell, and as level when that depends on them.
- A draw only comes into it when points and every tiebreak leave a group level, and it then puts that group in the draw's saved order. That a draw is saved in the order that the director gave, and which draws can be recorded or withdrawn, are only tested.

**Ending play** (src/ending.stet, src/lots.stet and src/standings.stet):
- No draw is offered or recorded while play is open. A pool's standings are sent as final exactly when play is ended and none of its teams is marked for drawing lots.
- Reopening play leaves no draw, and ending it again brings none back.
- Play is only reopened from a screen that had every draw. That the page then warns of them is only tested, and so is that ending play changes no place.

**The knockout** (src/knockout_spec.stet):
- Each seed is the team that has its place to itself, by place and then pool, and is unsettled if none does. The first pairings that are worked out from a set of tables are the right seeds' games, and none is left out. That the standings and a trial each pass their own tables for that is only tested.
- A knockout only starts with play ended, and with the seeds that the tables give. No change to a score, a draw, the tiebreaks, the size or the end of play leaves it with other seeds than that. That renaming a team or moving a game changes no seed is only tested.
- Each knockout game is sent with just the teams that the seeds and the earlier results give it, and with its latest score. The medals go to the final's winner and loser, and the bronze game's winner. That every game is listed, and the words that say why a team is there, are only tested.
- No mutation leaves a knockout game's score with other teams than it was entered for.
- A knockout score is only entered or cleared from a screen that sent the game's teams and its latest revision. The game then has that score, its history has those teams, and no other game's history is touched. A score has a winner on extra throws exactly when it's level.
- A director can cancel the knockout exactly when none of its games has a score.

**The explanations:**
- The sentence under a team opens with the test that really put it above the next, the two names the right way round, and the figures that were compared, or else says that nothing separates them. The rest of it, which says what they were level on and whether the tiebreaks started again, is only tested. So is spelling out a figure.
- A tie's working splits each group into the order that the table has, and leaves for lots only teams that share a place. It leaves out no group that settles two teams' order. Putting those groups into sentences is only tested.
- The game that's picked as a team's next is the first by the order above, and there's none only if it has no game left. That the reply is about that game is only tested.
- What a team needs gives a range of places for each margin, from a win by 20 to a loss by 20. Every score of up to 20 goals a side leaves the team within its margin's range, and each end of the range can be reached. A higher score may fall outside it. Gathering the other results in its pool and the wording, including "depending on the exact score" and "drawing lots", are only tested.

**Trials** (src/privacy.stet and src/trials.stet):
- Nothing official reads differently because of anyone's trial scores. That covers the list of tournaments, and each one's title, standings, games, knockout, score histories, set-up, draws and end of play.
- A person's own trial, and what their team needs, are the same whatever anyone else has tried.
- A trial score is saved as it was sent, and only for the teams that its game has. It stays with those two teams: if they're turned round, each keeps its own goals, and it's set aside just while the game has others. For a trial score from before teams could be changed, which teams it goes with is only tested.
- A trial's table differs from the official one only by that person's scores for games that have no official score. That entering those scores then gives the same table is only tested.
- Only the queries for a person's own trial and for what their team needs can open a saved trial score, and only for its owner. The compiler refuses any other that tries.

Any code can still see who has tried which game, or test a guess at their score, so a new query has to be added to src/privacy.stet by hand. Those proofs say nothing of a mutation's reply, or of how long a reply takes.

**Changing a game's teams** (src/games.stet):
- It succeeds exactly when a director, whose screen had the game's teams, chooses two different teams of one pool for a game that has no score. So the number of games is no bar.
- The game then has those teams, and the same round, day and time. No other game, and no team, tournament, pool score or trial score, is added, removed or changed. That the tables then have the same places is only tested.
- A refusal changes nothing, and nor does saving the same teams in the same order.

**Old screens** (src/scores.stet and src/main.stet):
- Entering or clearing a score succeeds exactly when an official or a director sends the game's teams, the right way round, and its latest revision, which counts the changes to its score. There are two exceptions: clearing is refused while play is ended, and a score that would move a seed is refused once the knockout has started.
- The game then has that score, any change gives it a new revision, and no other game's history is touched.
- A game is sent to the page with each team under its own name, and with the revision that its score belongs to.
- A tournament is only deleted from a screen that had every game's latest score and revision (src/tournaments.stet). For knockout games, that's only tested. A draw that was recorded since may go unnoticed.
- The compiler refuses a mutation that adds a score outside src/scores.stet, or a knockout score outside src/knockout_scores.stet. The exception is loading the samples, which is proved to leave the scores of existing games alone. New code in those two files or src/state.stet could still add one without the official's revision.

**The saved data,** for every mutation, including any that's added later:
- Only a director changes a tournament, its teams or its games, which includes its pools, ending and reopening play, and sizing, starting, canceling and scheduling the knockout. The server converts earlier draws by itself as it starts (see Putting it online), and the compiler refuses any route that could reach that code.
- A game is only given teams of its tournament, and they don't change while it has a score. No line of its history passes to other teams. That each line is shown with its own teams' names is only tested.
- Only an official or a director enters a score, in their own name. A game's history is never rewritten, and only goes when the game does. The same goes for a knockout game, whose history only goes with its tournament.
- A game that has a score isn't removed, whether by itself or with a team, unless its whole tournament is.
- Play only ends when there is a game and every game has a score. While it stays ended, no team or game is added or removed, the pools don't change, and no game's score is cleared.
- Saving a trial score changes no tournament, team, game or official score, and nobody changes another person's saved trial score, except by removing its game. Replacing one of the game's teams does set it aside.

Most of these rules would also hold if every change were refused. Apart from entering and clearing a pool game's score, changing its teams, and canceling a knockout, that a fair change is accepted is only tested.

## What's checked on every change
A game's two teams are different and in one pool, and neither is removed without it. A team's pool exists, and the pools share the knockout's places equally. A team, a game, a score, a knockout game's time or a trial score can't be left without what it belongs to, a game's revisions count up from 1, and only a director sets someone else's name.

## What's only tested
- src/model.tests is a plain model, which shares no code with the ranking. Generated tournaments of up to seven teams, with unplayed games, corrections, draws and trials, are read through the queries. Every row, sentence and step of the working has to be the model's, and what a team needs has to match playing all 441 scores.
- Without the model, each sentence has to be fit to hear and agree with the rows that it's between, and following the working has to lead to the table.
- src/sequences/runs.tests makes long runs of changes as each role, and each has to be accepted, refused and shown as it is in the model. At each step of such a run, entering the scores that a coach tried has to give the table that they saw. Some runs keep changing the teams of games that have trial scores and histories. Others take nine teams through pools and a knockout, where the model works each game's teams out afresh from the scores.
- Generated tournaments with earlier draws keep their places when they're converted, and scenes start the server on rows in earlier layouts.
- How a score is said is tried with generated names, and read back from each screen.
- Scenes open the page as each kind of person. They cover old screens, a score that arrives during another save, officials who save at once, directors who remove each other at once, a score that races its team's removal, the end of play racing a clear or a new game, a team's move racing a game for it, a change of teams racing a score, another director or its new team's leaving, the knockout's start racing a correction, a knockout score racing a change to its teams or a cancellation, lost replies, restarts and direct calls to the server. The races run in only a few orders.
- src/score_form/random_runs.tests has an official type, save, clear, leave, come back and go offline at random, in a pool game or a final, while someone else changes its score and its teams. Requests and replies are held up too. Each press has to save just what was typed, for the teams that it was typed for, or else warn of a change that they haven't been told of.
- src/ordering.tests arranges a draw and the tiebreaks at random by keys, mouse and taps, and the order that's drawn in Chromium has to be the one that's saved.
- Whether a team that has no games left may still move is read back for generated pairs of pools.
- A scene is played with a coach's trial and without it, and everyone else has to get the same replies.
- A search sends generated requests, looking for one that breaks a rule or panics. It can't replay using a mailed link, so only scenes have that succeed.
- test/largest.py runs 24 teams and 600 games through the built server, in one pool and in four.

Nothing limits how often someone reads. The list of tournaments ranks each one afresh, which takes about 10 ms for a hundred of eight teams, and up to 35 ms more for each of the largest.

Reading aloud is tested with a fake voice, and a visitor's buttons are pressed at random during a reading. Nothing that calls the server is tested during one, such as following a link, reloading, trying a score or ending play, since Stet's test runner hangs on that. The test that presses everything at random has Chromium's own voice, which ends at once on a machine that has none. Nobody has yet tried the app with a real voice or a screen reader.

## Known limits
The reviews found these, and they're waiting for the owner to decide. REVIEWS.md has the details.
- A draw that a correction has set aside is lost for good, with no warning, if any of its teams then takes part in another draw.
- If a director swaps two teams' names by renaming them, goals that an official has already typed stay with the teams, and so go under the other name. They aren't warned.
- Removing a team removes its games, even one that it was given while the director was being asked to confirm. Each game's history goes too, including cleared scores from when it had other teams.
- If another director starts the knockout first, the button that starts it becomes the one that cancels it, and that doesn't ask.
- Play can be ended while a pool has teams but no games, and that pool is then offered lots for 1st place.
- A director's invitations still work after they've been disabled.
- Anyone can join under any name, even "The director", and a name can't be changed afterward.
- A reading carries on with the old table after a score has changed it, and doesn't say so.
- What a team needs has no Read aloud, and isn't announced to a screen reader when a team is chosen.
- A name that ends in a period gets another at the end of a sentence, as in "Gold goes to Blind S.C.."

## The code
src/ is the server. Start with ranking.stet and reasons.stet for the table, seeding.stet and bracket.stet for the knockout, state.stet for the saved data and its rules, and access.stet for who may do what. The files that end in _spec or _lemmas, privacy.stet and pools_apart.stet are only for proofs. site/ is the page, and share/ is what both use. Run `stet accept` after changing a saved type.

The page uses Stet's look, data table, sortable lists, dialogs, toasts and icons. These parts were left:
- The data table has the figures, but the standings themselves are an ordered list, since a sentence between two rows reads badly as a table's cell.
- Tabs, since a tournament's sections are screens with addresses of their own, and so are links.
- `calls.deciding_on`, for the score form alone, since it takes a score that arrives during a save for the official's own.
- The sortable lists' own announcements, and their way of taking back a move that hasn't been dropped. Here a move counts as soon as it's shown (site/src/order_list.stet).
- The combobox, since a plain select is enough for 24 teams.

## Putting it online
Stet's pages are experimental.

Data from before play could be ended is converted as the server starts, as NOTES.md describes. Data from before there were pools, or before a game's teams could change, opens as it is. Back it up first, since an earlier release can't open it afterward.

For a hosting service, run `stet release --verify --target x86_64-linux-gnu` and then `stet deploy docker`, which adds a Dockerfile and out/backup. Ship everything in out/, and give it these settings. `stet doc DEPLOY BACKUPS` has the rest.
- HOST=0.0.0.0 serves other machines, and PORT is 8080 by default. HOSTS lists the names that people call it by, separated by commas, such as notes.example.com or a router's nas.lan or nas.fritz.box. The server refuses any other, apart from an address or a local name such as localhost.
- STET_BEHIND_PROXY=https says that a proxy in front of it handles TLS. With no proxy, as on a local network, set it to `none`. Passwords and cookies then travel unencrypted.
- DATA is the folder that it saves in, which has to be on a disk that lasts. After the first start, set DATA_THERE=1, so that it won't start empty if that disk is missing. Back it up with `out/backup --from FOLDER --to NEW_FOLDER`, and never with cp.
- ADMIN_EMAIL and ADMIN_PASSWORD add a director. Use an address that's yours, since its mail can reset the password. If no director can sign in, a new address adds another.
- SMTP is the mail relay's HOST:PORT, and SMTP_LOGIN is user:password@HOST if it needs a login. MAIL_FROM is the sender's address, and SITE_URL is where a mail's links lead.
