# Goalball Standings

A goalball tournament table that explains every tiebreak in sentences fit to read aloud:

> Winning the game between them 7 to 5 puts Northern Lights above Riverside Rollers, with both level on 9 points, after goal difference split a larger tie and the tiebreaks started again.

- **Anyone** can follow the standings live, hear them in the device's voice, and read each tie's working step by step.
- **Coaches** try scores for unplayed games in private, and ask what their team needs from its next game.
- **Officials** enter and correct scores. Every change is kept in the game's history.
- **Directors** list teams and games, order the tiebreaks, end and reopen play, record the drawing of lots, and give out roles. They can also demote or disable each other.

Once the last game has a score, a director ends play from the standings. Only then can lots be recorded, or the standings be final. Reopening play discards every draw.

A team's next game is the first of its unplayed games in this order. Those that have a day come first: by day, then time, with no time last, and then round. The rest follow as they're listed. The list of games always goes by round.

A score is said as "Owls 5, Bats 3". If either team's name ends in a digit, it's "USA 1 with 5 goals, Canada with 1 goal". Only digits are noticed, so "USA Two" and "USA II" get the short form.

NOTES.md has the other rules, and what was decided where the spec is silent.

## Starting it
    ADMIN_EMAIL=you@example.com ADMIN_PASSWORD=a-long-password stet run --watch

Open http://127.0.0.1:8081, sign in as that director, and load the sample tournaments. Anyone else who joins is a coach, until a director gives them another role on the People screen. `stet run` prints the mail that it would send. It needs Node 22.15 or later, and so do the tests, which also use Chromium and Python 3.

    stet prove --thorough
    stet test --thorough --scripts

## What's proved
These are about calls that return. They take the word of Stet's store for what its tables do. Whoever joins has a coach's rank, which is below an official's, and that's below a director's.

**The table** that the official and trial queries send, for any teams, games and order of tiebreaks (src/table_spec.stet and src/ranking_spec.stet):
- It's worked out from just that tournament's teams, games and tiebreaks, and each game's latest score. Recorded draws only count while play is ended.
- Every team has one row, whose wins, ties, losses, goals and points are those of its games, at three for a win and one for a tie. None is below a team that has fewer points.
- Goal difference and goals scored count all of a team's games. Results among the tied teams count the points from games between just those that are still level.
- The first test that splits a group decides, in the director's order, and the teams that it leaves level start again among themselves. A team's place is one more than the number that stand above it by that rule.
- Two teams share a place exactly when nothing separates them, and just those are marked for drawing lots.
- A draw only comes into it when points and every tiebreak leave a group level, and it then puts that group in the order that was drawn. Which teams' draws can be recorded or withdrawn is only tested.

**Ending play** (src/ending.stet, src/lots.stet and src/standings.stet):
- No draw is offered or recorded while play is open. The standings are sent as final exactly when play is ended and no team is marked for drawing lots.
- Reopening play leaves no draw, and ending it again brings none back.
- Play is only reopened from a screen that had every draw. That the page then warns of them is only tested, and so is that ending play changes no place.

**The explanations:**
- The sentence under a team opens with the test that really put it above the next, the two names the right way round, and the figures that were compared, or else says that nothing separates them. The rest of it, which says what they were level on and whether the tiebreaks started again, is only tested. So is spelling out a figure.
- A tie's working splits each group into the order that the table has, and leaves for lots only teams that share a place. It leaves out no group that settles two teams' order. Putting those groups into sentences is only tested.
- The game that's picked as a team's next is the first by the order above, and there's none only if it has no game left. That the reply is about that game is only tested.
- What a team needs covers each margin up to 20 once. No score puts the team outside the places that are worked out for its margin, and some score gives it the best of those, and some the worst. Gathering the other results and the wording, including "depending on the exact score" and "drawing lots", are only tested.

**Trials** (src/privacy.stet and src/trials.stet):
- The standings, the games, a game, its history, the list of tournaments, a title, a director's set-up, their list of draws and whether play is ended each give the same reply or refusal, whatever trial scores are saved.
- A person's own trial, and what their team needs, are the same whatever anyone else has tried.
- A trial score is saved and read back as it was sent. A trial's table differs from the official one only by that person's scores for games that have no official score. That entering those scores then gives the same table is only tested.
- The compiler refuses any query or mutation that opens a saved trial score, apart from those two, and they only open it for its owner.

Any code can still see who has tried which game, or test a guess at their score, so a new query has to be added to src/privacy.stet by hand. Those proofs say nothing of a mutation's reply, or of how long a reply takes.

**Old screens** (src/scores.stet and src/main.stet):
- Entering or clearing a score succeeds exactly when an official or a director sends the latest revision of a game that exists, except that clearing is refused while play is ended. The game then has that score, any change gives it a new revision, and no other game's history is touched.
- A game is sent to the page with each team under its own name, and with the revision that its score belongs to. That the page only sends back a revision that the official has opened, saved or been warned of is only tested.
- A tournament is only deleted from a screen that had every game's latest score and revision (src/tournaments.stet).
- The compiler refuses a mutation in any other file that adds a score. The exception is loading the samples, which is proved to leave the scores of existing games alone. New code in src/scores.stet or src/state.stet could still add one without the official's revision.

**The saved data,** for every mutation, including any that's added later:
- Only a director changes a tournament, its teams or its games, which includes ending and reopening play. The exception is setting whether play is ended as a tournament's earlier draws are converted (see Putting it online). That the server converts them all before it takes a request is only tested.
- A game is only added between teams of its tournament, and its teams never change.
- Only an official or a director enters a score, in their own name. A game's history is never rewritten, and only goes when the game does.
- A game that has a score isn't removed, whether by itself or with a team, unless its whole tournament is.
- Play only ends when there is a game and every game has a score. While it stays ended, no team or game is added or removed, and no score is cleared.
- Saving a trial score changes no tournament, team, game or official score, and nobody changes another person's trial, except by removing its game.

Those would also hold if every change were refused. Apart from entering and clearing a score, that a fair change is accepted is only tested.

## What's checked on every change
A game's two teams are different, and neither is removed without it. A team, a game, a score or a trial score can't be left without what it belongs to, a game's revisions count up from 1, and only a director sets someone else's name.

## What's only tested
- src/model.tests is a plain model, which shares no code with the ranking. Generated tournaments of up to seven teams, with unplayed games, corrections, draws and trials, are read through the queries. Every row, sentence and step of the working has to be the model's, and what a team needs has to match playing all 441 scores.
- Without the model, each sentence has to be fit to hear and agree with the rows that it's between, and following the working has to lead to the table.
- src/sequences.tests makes long runs of changes as each role, and each has to be accepted, refused and shown as it is in the model. At each step of such a run, entering the scores that a coach tried has to give the table that they saw.
- Generated tournaments with earlier draws keep their places when they're converted, and a scene starts the server on rows in the earlier layout.
- How a score is said is tried with generated names, and read back from each screen.
- Scenes open the page as each kind of person. They cover old screens, a score that arrives during another save, officials who save at once, directors who remove each other at once, a score that races its team's removal, the end of play racing a clear or a new game, lost replies, restarts and direct calls to the server. The races run in only a few orders.
- A scene is played with a coach's trial and without it, and everyone else has to get the same replies.
- A search sends generated requests, looking for one that breaks a rule or panics. It can't replay using a mailed link, so only scenes have that succeed.
- test/largest.py runs 24 teams and 600 games through the built server.

Nothing limits how often someone reads. The list of tournaments ranks each one afresh, which takes about 10 ms for a hundred of eight teams, and up to 35 ms more for each of the largest.

Nothing about the page is proved. Reading aloud is tested with a fake voice, and nobody has yet tried the app with a real voice or a screen reader.

## The code
src/ is the server. Start with ranking.stet and reasons.stet for the table, state.stet for the saved data and its rules, and access.stet for who may do what. The files that end in _spec or _lemmas, and privacy.stet, are only for proofs. site/ is the page, and share/ is what both use. Run `stet accept` after changing a saved type.

The page uses Stet's look, data table, sortable lists, dialogs, toasts and icons. These parts were left:
- The data table has the figures, but the standings themselves are an ordered list, since a sentence between two rows reads badly as a table's cell.
- Tabs, since a tournament's sections are screens with addresses of their own, and so are links.
- `calls.deciding_on`, for the score form alone, since it takes a score that arrives during a save for the official's own.
- The combobox, since a plain select is enough for 24 teams.

## Putting it online
Stet's pages are experimental.

Data from before play could be ended is converted as the server starts, as NOTES.md describes. Back it up first, since an earlier release can't open it afterward.

For a hosting service, run `stet release --verify --target x86_64-linux-gnu` and then `stet deploy docker`, which adds a Dockerfile and out/backup. Ship everything in out/, and give it these settings. `stet doc DEPLOY BACKUPS` has the rest.
- HOST=0.0.0.0 serves other machines, and PORT is 8080 by default. HOSTS lists the names that people call it by, separated by commas, such as notes.example.com or a router's nas.lan or nas.fritz.box. The server refuses any other, apart from an address or a local name such as localhost.
- STET_BEHIND_PROXY=https says that a proxy in front of it handles TLS. With no proxy, as on a local network, set it to `none`. Passwords and cookies then travel unencrypted.
- DATA is the folder that it saves in, which has to be on a disk that lasts. After the first start, set DATA_THERE=1, so that it won't start empty if that disk is missing. Back it up with `out/backup --from FOLDER --to NEW_FOLDER`, and never with cp.
- ADMIN_EMAIL and ADMIN_PASSWORD add a director. Use an address that's yours, since its mail can reset the password. If no director can sign in, a new address adds another.
- SMTP is the mail relay's HOST:PORT, and SMTP_LOGIN is user:password@HOST if it needs a login. MAIL_FROM is the sender's address, and SITE_URL is where a mail's links lead.
