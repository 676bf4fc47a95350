// The games, and how many fresh eyes each one has left.
import icons { Icon }
import ../rules/clock
import ../rules/day { Color, Game, GameId, Person }
import ../rules/wording
import ../store
import ./tokens { AudienceIcon, PlayerToken }

// It starts from the person and the color that have the fewest games.
pub fn add_game() {
  day = copy store.day
  designer = day.people.keys().min_by(person => day.games_by(person).size) else return
  color = Color.all.min_by(it => day.games.count((_, game) => game.color == it)) else return
  store.open_editor(:game(Game {
    id: GameId(day.unused_id()),
    title: "",
    designer,
    teach_minutes: 15,
    color,
  }))
}

pub view GamesTab() {
  if store.day.games.is_empty() {
    <p class="empty">
      "There are no games yet."
      if store.day.people.is_empty() { " Add their designers under People first." }
    </p>
  }
  <div class="shelf">
    for game in store.day.games.values() { <GameBox game={game}/> }
  </div>
}

view GameBox(game: Game) {
  schedule = store.plan.schedule
  others = store.day.people.values().filter(person => person.id != game.designer)
  fresh = others.filter(person => not game.was_known_by(person.id))
  still_new = fresh.filter(person => schedule.is_new(person.id, game, clock.midnight))

  <article class="panel" data-color={game.color}>
    <header>
      <div>
        <h2>{game.title}</h2>
        "by {store.day.person(game.designer).name} · {clock.length_label(game.teach_minutes)} to teach"
      </div>
      <button
        class="ghost icon"
        aria-label="Edit {game.title}"
        on.click={store.open_editor(:game(game))}
      >
        <Icon name={icons.pencil}/>
      </button>
    </header>
    <Crowd label="Played it before" people={others.filter(it => game.was_known_by(it.id))}/>
    <Crowd label="Learning it today" people={fresh.filter(it => not still_new.has(it))}/>
    <Crowd label="Still new after today" people={still_new} are_new={true}/>
    <Sessions game={game.id}/>
  </article>
}

view Crowd(label: Str, people: List<Person>, are_new: Bool = false) {
  <div class="crowd">
    <h3>"{label}: {people.size}"</h3>
    <ul class="tokens">
      for person in people { <PlayerToken name={person.name} is_new={are_new}/> }
    </ul>
  </div>
}

view Sessions(game: GameId) {
  sessions = store.day.sessions_in_order().filter(session => session.game == game)

  <div class="sessions">
    if sessions.is_empty() { <p class="hint">"It isn't on a table yet."</p> }
    for session in sessions {
      <button class="small" on.click={store.open_editor(:session(session))}>
        <AudienceIcon audience={session.audience}/>
        "{clock.time_label(session.start)} {wording.audience_label(session.audience)}"
        if not store.plan.fills(session.id) { <span class="danger">" can't fill"</span> }
      </button>
    }
  </div>
}
