# Goalball Standings

A goalball tournament table that explains every tiebreak in sentences fit to read aloud:

> Winning the game between them 7 to 5 puts Northern Lights above Riverside Rollers, with both level on 9 points, after goal difference split a larger tie and the tiebreaks started again.

- **Anyone** can follow the standings live, hear them in the device's voice, and read each tie's working step by step.
- **Coaches** try scores for unplayed games in private, and ask what their team needs from its next game.
- **Officials** enter and correct scores. Every change is kept in the game's history.
- **Directors** list teams and games, order the tiebreaks, record the drawing of lots, and give out roles. They can also demote or disable each other.

NOTES.md has the rules, and what was decided where the spec is silent.

## Starting it
    ADMIN_EMAIL=you@example.com ADMIN_PASSWORD=a-long-password stet run --watch

Open http://127.0.0.1:8081, sign in as that director, and load the sample tournaments. Anyone else who joins is a coach, until a director gives them another role on the People screen. `stet run` prints the mail that it would send. It needs Node 22.15 or later, and so do the tests, which also use Chromium and Python 3.

    stet prove --thorough
    stet test --thorough --scripts

## What's proved
The ranking, for any teams, results and order of tiebreaks (src/ranking_spec.stet says it one pair of teams at a time):
- A team's points are three for each win and one for each tie, and its goals are those of its games.
- Every team is ranked once, and none is below a team that has fewer points.
- The first test that splits a group decides, in the director's order, and the teams that it leaves level start again among themselves. A team's place is one more than the number that stand above it by that rule.
- Lots only come into it when points and every tiebreak leave a group level.
- The test that's picked to explain two teams' order does tell them apart, the same way round as the table.

Those proofs take each tiebreak's figure as given. Working out goal difference, the points among tied teams and a recorded draw's order is only tested. So is fetching the right games for the ranking, and putting its answer into rows and sentences.

The saved data, for every mutation:
- Only a director changes a tournament, its teams or its games, and a game's teams never change.
- Only an official or a director enters a score, in their own name. A game's history is never rewritten, and only goes when the game does.
- Saving a trial score changes no tournament, team, game or official score, and nobody changes another person's trial, except by removing its game.

And these functions:
- The one that saves a score accepts it exactly when an official or a director sends the latest revision of a game that exists. That the page sends the revision that it showed is only tested.
- What the official table is worked out from is the same whatever trial scores are saved.
- The one that puts a trial score into a game keeps the official score if there is one.
- Only one function can open a saved trial score, and only for its owner.

## What's checked on every change
A game that has a score can't be removed, unless its whole tournament is. A team, a game or a score can't be left without what it belongs to.

## What's only tested
- The standings are compared with a plain model on generated tournaments, and the sentences, the working and what a team needs with answers that were worked out by hand.
- Scenes open the page as each kind of person. They cover old screens, officials who save at once, lost replies, restarts and direct calls to the server.
- A scene is played with a coach's trial and without it, and everyone else has to get the same replies.
- test/largest.py runs 24 teams and 600 games through the built server.

Nothing about the page is proved. Reading aloud is tested with a fake voice, and nobody has yet tried the app with a real voice or a screen reader.

## The code
src/ is the server. Start with ranking.stet and reasons.stet for the table, state.stet for the saved data and its rules, and access.stet for who may do what. site/ is the page, and share/ is what both use. Run `stet accept` after changing a saved type.

The page uses Stet's look, data table, sortable lists, dialogs, toasts and icons. These parts were left:
- The data table has the figures, but the standings themselves are an ordered list, since a sentence between two rows reads badly as a table's cell.
- Tabs, since a tournament's sections are screens with addresses of their own, and so are links.
- The combobox, since a plain select is enough for 24 teams.

## Putting it online
Stet's pages are experimental.

For a hosting service, run `stet release --verify --target x86_64-linux-gnu` and then `stet deploy docker`, which adds a Dockerfile and out/backup. Ship everything in out/, and give it these settings. `stet doc DEPLOY BACKUPS` has the rest.
- HOST=0.0.0.0 serves other machines, and PORT is 8080 by default. HOSTS lists the names that people call it by, separated by commas, such as notes.example.com or a router's nas.lan or nas.fritz.box. The server refuses any other, apart from an address or a local name such as localhost.
- STET_BEHIND_PROXY=https says that a proxy in front of it handles TLS. With no proxy, as on a local network, set it to `none`. Passwords and cookies then travel unencrypted.
- DATA is the folder that it saves in, which has to be on a disk that lasts. After the first start, set DATA_THERE=1, so that it won't start empty if that disk is missing. Back it up with `out/backup --from FOLDER --to NEW_FOLDER`, and never with cp.
- ADMIN_EMAIL and ADMIN_PASSWORD add a director. Use an address that's yours, since its mail can reset the password. If no director can sign in, a new address adds another.
- SMTP is the mail relay's HOST:PORT, and SMTP_LOGIN is user:password@HOST if it needs a login. MAIL_FROM is the sender's address, and SITE_URL is where a mail's links lead.
