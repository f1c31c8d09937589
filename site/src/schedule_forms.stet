// A director's forms for adding, changing and removing games.
import calls
import editing { Draft }
import router
import widgets/toasts
import ../../share/format { Format }
import ../../share/listed { ListedGame, ListedTeam }
import ../../share/pairs { TeamIds }
import ../../share/words
import ../../src/games
import ../../src/tournaments
import ./game_text
import ./layout { confirm_removal, Field }

pub view NewGames(tournament_id: Text) {
  live setup = Server.tournaments.setup(tournament_id)

  <section class="stack">
    <h2>"Add games"</h2>
    if @setup is some(setup) {
      if setup.teams.size < 2 {
        <p><a href="/tournaments/{tournament_id}/setup">"Add at least two teams first."</a></p>
      } else {
        <div class="columns">
          <RoundRobin tournament_id={tournament_id} format={setup.format}/>
          <NewGame tournament_id={tournament_id} teams={setup.teams} format={setup.format}/>
        </div>
      }
    }
  </section>
}

view RoundRobin(tournament_id: Text, format: Format) {
  live pair = if format.pool_count > 1 { "pair of teams in a pool" } else { "pair of teams" }

  <div class="card stack">
    <h3>"Everyone plays everyone"</h3>
    <p>"This adds a game for each {@pair} that has none yet, and arranges them in rounds."</p>
    <div>
      <button
        on.click={match await Server.games.add_round_robin(tournament_id) {
          0 => toasts.show("Every {@pair} already has a game.")
          added => toasts.show("Added {added.with_noun("game", "games")}.", kind: :success)
        }}
      >
        "Add a round robin"
      </button>
    </div>
  </div>
}

// The fields aren't cleared, since the next game is usually in the same round and on the same day.
view NewGame(tournament_id: Text, teams: List<ListedTeam>, format: Format) {
  <form
    class="card wide"
    on.submit={
      _ = await Server.games.add(tournament_id, form)
      toasts.show("The game has been added.", kind: :success)
    }
  >
    <h3>"One game"</h3>
    <div class="fields">
      <TeamSelect label="First team" name="home" teams={teams} format={format}/>
      <TeamSelect label="Second team" name="away" teams={teams} format={format}/>
    </div>
    <div class="fields">
      <Field label="Round" name="round" inputmode="numeric" value="1" required/>
      <Field label="Day (optional)" name="day" type="date"/>
      <Field label="Time (optional)" name="time" type="time"/>
    </div>
    <footer><button>"Add game"</button></footer>
  </form>
}

view TeamSelect(label: Str, teams: List<ListedTeam>, format: Format, ...select) {
  <div>
    <label>
      {label}
      <select required ...>
        <option value="">"Choose a team"</option>
        for team in teams.sorted_by(team => Int(team.pool)) {
          <option value={team.id}>"{team.name}{words.in_pool(format.name_of(team.pool))}"</option>
        }
      </select>
    </label>
  </div>
}

// `on.change_teams` is only told of a save that gave the game other teams.
pub view GameTeams(tournament_id: Text, game: ListedGame, on.change_teams: TeamIds) {
  live setup = Server.tournaments.setup(tournament_id)
  var draft = Draft.of(game.team_ids())

  if @setup is some(setup) {
    <form
      class="card"
      edits={edit @draft}
      key={game.id}
      on.submit={
        (was, listed) = (game.team_ids(), copy setup.teams)
        chosen = @draft.value() else return
        await Server.games.set_teams(tournament_id, game.id, form)
        if chosen != was { await on.change_teams(chosen) }
        (home, away) = (name_of(listed, chosen.home), name_of(listed, chosen.away))
        toasts.show("This game is now {home} against {away}.", kind: :success)
      }
    >
      <h3>"Teams"</h3>
      <TeamSelect
        label="First team"
        value={edit @draft.home}
        teams={setup.teams}
        format={setup.format}
      />
      <TeamSelect
        label="Second team"
        value={edit @draft.away}
        teams={setup.teams}
        format={setup.format}
      />
      <footer><button>"Save teams"</button></footer>
    </form>
  }
}

fn name_of(teams: [ListedTeam], id: Str) -> Text {
  teams.first_where(team => team.id == id)?.name else panic("only a listed team can be chosen")
}

pub view GameSchedule(tournament_id: Text, game: ListedGame) {
  live decision = calls.deciding_on(game)
  var draft = Draft.of(game.slot)

  <form
    class="card"
    edits={edit @draft}
    key={game.id}
    on.submit={
      await Server.games.move(tournament_id, game.id, form)
      toasts.show("The schedule has been saved.", kind: :success)
    }
  >
    <h3>"Schedule"</h3>
    <div class="fields">
      <Field label="Round" inputmode="numeric" value={edit @draft.round} required/>
      <Field label="Day (optional)" type="date" value={edit @draft.day}/>
      <Field label="Time (optional)" type="time" value={edit @draft.time}/>
    </div>
    <footer>
      <button>"Save schedule"</button>
      <button
        type="button"
        class="ghost"
        hidden={game.score is not none}
        on.click={
          if await confirm_removal("Remove this game?", "It's {game_text.matchup(game)}.") {
            await Server.games.remove(tournament_id, @decision.seen)
            router.replace("/tournaments/{tournament_id}/games")
          }
        }
      >
        "Remove game"
      </button>
    </footer>
  </form>
}
