// The heading and the links that a tournament's screens share.
import icons { Icon }
import ../../src/account
import ../../src/tournaments
import ./layout { NavLink, Shell }

pub view TournamentLayout(id: Text, children: view()) at "/tournaments/{id}" in Shell {
  live title = await Server.tournaments.title(id)
  live has_knockout = await Server.tournaments.has_knockout(id)
  live viewer = await Server.account.viewer()

  <h1>{@title}</h1>
  <nav class="sections" aria-label="Tournament">
    <NavLink to="/tournaments/{id}"><Icon name={icons.list_ordered}/>"Standings"</NavLink>
    <NavLink to="/tournaments/{id}/games" is_list>
      <Icon name={icons.calendar_days}/>"Games"
    </NavLink>
    if @has_knockout {
      <NavLink to="/tournaments/{id}/knockout" is_list>
        <Icon name={icons.medal}/>"Knockout"
      </NavLink>
    }
    <NavLink to="/tournaments/{id}/trial"><Icon name={icons.flask_conical}/>"Try results"</NavLink>
    if @viewer.may_direct {
      <NavLink to="/tournaments/{id}/setup"><Icon name={icons.settings}/>"Set up"</NavLink>
    }
  </nav>
  children()
}

// For the screens that only have the pools' games.
pub view KnockoutLink(tournament_id: Text) {
  <p class="alert primary">
    <a href="/tournaments/{tournament_id}/knockout">"The knockout has started. Follow it here."</a>
  </p>
}
