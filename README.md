# Goalball Standings

This web app keeps the standings of a goalball tournament. Goalball is a team sport for visually impaired athletes, so the app explains why each team stands above the next in a sentence that makes sense when it's read aloud.

- **Anyone** can follow the standings, the games and the knockout live, hear them read out, and see who entered each score. That needs no account.
- **Coaches** can also try out scores for unplayed pool games in private, and ask what their team needs from its next game.
- **Officials** can also enter, correct and clear the official scores.
- **Directors** can also set up and run tournaments, give out roles, and demote or disable each other.

Anyone who joins is a coach, until a director gives them another role on the People screen. A role holds for every tournament on the server.

## Running your first tournament
You need Stet, and Node 22.15 or later. Start the app from this folder, with an address and a password for its first director:

    ADMIN_EMAIL=you@example.com ADMIN_PASSWORD=a-long-password stet run --watch

1. Open http://127.0.0.1:8081, press **Sign in**, and give that address and password.
2. Type Spring Cup as the **Tournament name**, and press **Create tournament**.
3. Type Owls as the **New team**, and press **Add team**. Do the same for Bats and Foxes.
4. Go to **Games**, and press **Add a round robin**, which gives each pair of teams a game.
5. Press **Enter score** beside a game, type each team's goals, press **Save score**, and go back to **Games**. Enter these three scores:
   - Foxes 3, Owls 2
   - Owls 5, Bats 3
   - Bats 6, Foxes 3
6. Go to **Standings**. Each team has won once, so all three have 3 points. Bats are 1st, Owls 2nd and Foxes 3rd, and the sentences under Bats and Owls say why:

> Goals scored put Bats above Owls, 9 to 7, with both level on 3 points and on goal difference, after goal difference split a larger tie and the tiebreaks started again.

> Goal difference puts Owls above Foxes, plus 1 against minus 2, with Bats, Foxes and Owls level on 3 points.

**Read aloud** speaks the table in your device's voice, and the same screen works through the tie step by step.

A tournament can have up to 24 teams and 600 games. On **Set up**, a director orders the tiebreaks, chooses one, two or four pools, and can add a knockout of 2, 4 or 8 teams. Once every pool game has a score, they end play from the standings, record any drawing of lots, and start the knockout.

To see larger examples, choose **load three sample tournaments** on the first screen. While the app runs this way, it prints its mail instead of sending it. NOTES.md has the finer rules.

## What's proved, and what's only tested
These two commands check everything below. The tests also need Chromium and Python 3.

    stet prove --thorough
    stet test --thorough --scripts

The proofs are about the server's calls, and only those that return. They rely on Stet's store, and on each caller having the right role. Nothing about the page is proved, including that it sends what the person saw.

### Proved
- **The tables.** Each team in a pool has one row, with the figures of its games' latest scores. Its place follows the points and then the director's tiebreaks, which start again among the teams that are still level. Just the teams that nothing separates are marked for lots, and a draw only counts while play is ended. No knockout score or other pool's score changes a table.
- **The explanations.** The sentence under a team opens with the test that really put it above the next, or says that nothing separates them. A tie's working puts the teams in the table's order. The rest of the wording is only tested.
- **Official scores.** Only an official or a director enters one, in their own name, and a history is never rewritten. A save is refused unless it names the game's teams and the latest change to its score. A pool game that has a score keeps its teams, and only goes with its whole tournament.
- **Trials.** Saving a trial score changes nothing official, and no official query's reply depends on one. Nobody's trial depends on another person's. That covers the queries listed in src/privacy.stet, and says nothing of a mutation's reply or of timing. A trial score stays with the two teams that were saved with it.
- **What a team needs.** The range of places for each margin is exact for scores of up to 20 goals a side. Gathering the pool's other results for it, and its wording, are only tested.
- **Setting up.** No request changes a tournament, its teams or its games unless it's a director's. Play only ends once every pool game has a score. While it stays ended, no team or game is added or removed, the pools don't change, and no pool score is cleared.
- **The knockout.** It only starts with the seeds that the tables give, and no change to a score, a draw or the tiebreaks leaves it with others, since the seeds are checked on every such call. Each of its games has the teams that the seeds and the earlier results give it, and the medals follow from the final and the bronze medal game. That renaming a team or moving a game changes no seed is only tested.

Most of those rules would also hold if every change were refused. That a fair change is accepted is only proved for entering and clearing a pool score, changing a game's teams, and canceling a knockout.

### Checked on every change
The server saves nothing that would put a game across two pools, leave a row without what it belongs to, or skip a number in a score's history. Only a director can set someone else's name.

### Only tested
- **The page** is tested by scenes that open it as each kind of person, with old screens, lost replies and restarts. The score form and the lists that a director puts in order are also used at random. The example above is one of the scenes.
- **Signing in and giving out roles** are tested, and every call is tried in the roles that may not use it. A search also looks for a request that breaks a rule or panics.
- **Whole tournaments** are compared with a plain model, which shares no code with the ranking. That covers every row and sentence of generated tables, and long runs of changes through pools and a knockout. Those runs also check that entering the scores that a coach tried gives the table that they saw.
- **Which draws can be recorded or withdrawn** is tested, and so is that a draw is saved in the director's order.
- **People who act at once** are tested, though in only a few orders.
- **Data from earlier releases** is opened by scenes, and test/largest.py runs 24 teams and 600 games through the built server.

Reading aloud is tested with a fake voice, and nothing that calls the server is tested during a reading. Nobody has yet tried the app with a real voice or a screen reader.

## Known limits
The owner has decided to leave these as they are.
- A draw that a correction has set aside is lost for good, with no warning, if any of its teams then takes part in another draw.
- If a director swaps two teams' names by renaming them, goals that an official has already typed stay with the teams, and so go under the other name. They aren't warned.
- Removing a team removes its games, even one that it was given while the director was being asked to confirm. Each game's history goes too, including cleared scores from when it had other teams.
- If another director starts the knockout first, the button that starts it becomes the one that cancels it, and that doesn't ask.
- Play can be ended while a pool has teams but no games, and that pool is then offered lots for 1st place.
- A director's invitations still work after they've been disabled.
- Anyone can join under any name, even another person's or "The director", and a name can't be changed afterward.
- A reading carries on with the old table after a score has changed it, and doesn't say so.
- What a team needs has no Read aloud, and isn't announced to a screen reader when a team is chosen.
- A name that ends in a period gets another at the end of a sentence, as in "Gold goes to Blind S.C.."
- A tournament can be deleted although a draw was recorded since the director looked.
- The notice that quotes emptied goals stays until it's dismissed, even after a good save.
- A refused save's warning stays after Clear score succeeds.

## Putting it online
Stet's pages are experimental.

Data from before play could be ended is converted as the server starts, as NOTES.md describes. Data from before there were pools, or before a game's teams could change, opens as it is. Back it up first, since an earlier release can't open it afterward.

For a hosting service, run `stet release --verify --target x86_64-linux-gnu` and then `stet deploy docker`, which adds a Dockerfile and out/backup. Ship everything in out/, and give it these settings. `stet doc DEPLOY BACKUPS` has the rest.
- HOST=0.0.0.0 serves other machines, and PORT is 8080 by default. HOSTS lists the names that people call it by, separated by commas, such as notes.example.com or a router's nas.lan or nas.fritz.box. The server refuses any other, apart from an address or a local name such as localhost.
- STET_BEHIND_PROXY=https says that a proxy in front of it handles TLS. With no proxy, as on a local network, set it to `none`. Passwords and cookies then travel unencrypted.
- DATA is the folder that it saves in, which has to be on a disk that lasts. After the first start, set DATA_THERE=1, so that it won't start empty if that disk is missing. Back it up with `out/backup --from FOLDER --to NEW_FOLDER`, and never with cp.
- ADMIN_EMAIL and ADMIN_PASSWORD add a director. Use an address that's yours, since its mail can reset the password. If no director can sign in, a new address adds another.
- SMTP is the mail relay's HOST:PORT, and SMTP_LOGIN is user:password@HOST if it needs a login. MAIL_FROM is the sender's address, and SITE_URL is where a mail's links lead.

Nothing limits how often someone reads. The list of tournaments ranks each one afresh, which takes about 10 ms for a hundred of eight teams, and up to 35 ms more for each of the largest.

## The code
src/ is the server, site/ is the page, and share/ is what both use. AGENTS.md says where to start.

The page uses Stet's look, data table, sortable lists, dialogs, toasts and icons. It leaves these parts:
- The data table has the figures, but the standings are an ordered list, since a sentence between two rows reads badly as a table's cell.
- There are no tabs, since a tournament's sections are screens with addresses of their own.
- The score form doesn't use `calls.deciding_on`, since that takes a score that arrives during a save for the official's own.
- The sortable lists don't make their own announcements or take back a move, since here a move counts as soon as it's shown.
- There's no combobox, since a plain select is enough for 24 teams.
