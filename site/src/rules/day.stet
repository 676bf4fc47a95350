// All that the host decides, along with the cards that are out and the minutes carried over. The
// seats on the board aren't kept, since they're worked out from all of this.
import json { Json }
import xxh
import ./clock { Span, TimeOfDay }
import ./handouts { Handouts, Line }
import ./ledger { Ledger }

pub const most_seats = 12
pub const shortest_play = 15
pub const longest_play = 8 * clock.hour
pub const longest_teaching = clock.hour
const last_id = Int.max_value() - 1  // So every id has a number after it.
const most_carried = 1 << 56         // So an Int still has room for today's minutes.

pub type PersonId = distinct Int
pub type GameId = distinct Int
pub type TableId = distinct Int
pub type SessionId = distinct Int

pub type Seats = Int where 1 <= it <= most_seats
pub type PlayMinutes = Int where shortest_play <= it <= longest_play
pub type TeachMinutes = Int where 1 <= it <= longest_teaching

pub type Color = red | orange | yellow | green | teal | blue | purple | pink

// Whom a session needs as its players.
pub type Audience = newcomers | anyone | experienced

// What the host wants for one person at one session.
pub type Wish = automatic | ask_for | leave_out

pub data Person {
  key id: PersonId,
  name: Text,
  arrives: TimeOfDay,
  leaves: TimeOfDay,
  is_away: Bool = false,  // They miss this meeting, and keep their hours for another.
} where arrives < leaves

pub data Game {
  key id: GameId,
  title: Text,
  designer: PersonId,
  teach_minutes: TeachMinutes,
  color: Color,
  known_by: List<PersonId> = [],  // These people played it before today.
}

pub data Table { key id: TableId, name: Text }

// The designer runs a session, and doesn't count as one of its players.
pub data Session {
  key id: SessionId,
  game: GameId,
  table: TableId,
  start: TimeOfDay,
  play_minutes: PlayMinutes,
  fewest: Seats,
  most: Seats,
  audience: Audience,
  asked_for: List<PersonId> = [],  // These people are seated first, if the rules allow it.
  left_out: List<PersonId> = [],
  is_locked: Bool = false,         // A locked session takes only those who were asked for.
  set_aside: List<PersonId> = [],  // These were asked for before it was locked.
} where fewest <= most and (is_locked or set_aside.is_empty())

pub type Day {
  pub title: Text,
  pub readonly people: Map<PersonId, Person>,
  pub readonly games: Map<GameId, Game>,
  pub readonly tables: Map<TableId, Table>,
  pub readonly sessions: Map<SessionId, Session>,
  pub readonly handouts: Handouts? = none,
  pub readonly carried: Ledger = Ledger(),  // These are the minutes of the earlier meetings.
}
  claim every id, person in @people { person.id == id and Int(id) <= last_id }
  claim every id, table in @tables { table.id == id and Int(id) <= last_id }
  claim every id, game in @games { game.id == id and Int(id) <= last_id }
  claim every id, session in @sessions { session.id == id and Int(id) <= last_id }
  claim every _, game in @games { @people.has(game.designer) }
  claim every _, session in @sessions { @games.has(session.game) and @tables.has(session.table) }
  // An id may be given out again, and its new owner mustn't inherit anything.
  // allow(slow-guard): it looks each mention up once.
  claim every _, game in @games { are_among(game.known_by, @people) }
  // allow(slow-guard): it looks each mention up once.
  claim every _, session in @sessions { session.names_only(@people) }
  claim every _, session in @sessions { can_start_at(session.start) }
  claim @handouts is not some(out) or every id, _ in out.cards { @people.has(id) }
  // allow(slow-guard): it looks each mention up once.
  claim @carried.names_only(@people) and @carried.total() <= most_carried

pub Day is Json

fn are_among(ids: [PersonId], people: Map<PersonId, Person>) -> Bool {
  ids.all(id => people.has(id))
}

fn Session.names_only(self, people: Map<PersonId, Person>) -> Bool {
  are_among(@asked_for, people) and are_among(@left_out, people) and are_among(@set_aside, people)
}

pub fn can_start_at(time: Int) -> Bool {
  0 <= time < clock.midnight and time % clock.quarter_hour == 0
}

pub table Audience.admits(self, is_new: Bool) -> Bool {
  :newcomers   | false => false
  :experienced | true  => false
  _            | _     => true
}

pub fn Person.hours(self) -> Span { Span { start: @arrives, end: @leaves } }

pub fn Person.is_here_for(self, span: Span) -> Bool { not @is_away and @hours().covers(span) }

pub fn Game.was_known_by(self, person: PersonId) -> Bool {
  person == @designer or @known_by.has(person)
}

pub fn Session.span(self, teach_minutes: Int) -> Span {
  Span { start: @start, end: @start + teach_minutes + @play_minutes }
}

pub fn Session.allows(self, person: PersonId) -> Bool {
  not @left_out.has(person) and (not @is_locked or @asked_for.has(person))
}

pub fn Session.is_locked_empty(self) -> Bool { @is_locked and @asked_for.is_empty() }

pub fn Session.wish_for(self, person: PersonId) -> Wish {
  if not @allows(person) {
    :leave_out
  } else if @asked_for.has(person) {
    :ask_for
  } else {
    :automatic
  }
}

pub fn Session.set_wish(edit self, person: PersonId, wish: Wish) {
  claim if wish is :automatic { identical(self, (old self).without(person)) }

  @asked_for.retain(other => other != person)
  @left_out.retain(other => other != person)
  @set_aside.retain(other => other != person)
  match wish {
    :automatic => {}
    :ask_for => @asked_for.push(person)
    :leave_out => @left_out.push(person)
  }
}

pub fn Session.lock(edit self, players: List<PersonId>) {
  claim @is_locked and @asked_for == players

  // However often a session is locked, unlocking it gives back all that the host had decided.
  claim @unlocked() == if old @is_locked { (old self).unlocked() } else { old self }

  set_aside = if @is_locked { @set_aside } else { @asked_for }
  self = Session { ..self, is_locked: true, asked_for: players, set_aside }
}

pub fn Session.unlock(edit self) {
  self = Session { ..self, is_locked: false, asked_for: @set_aside, set_aside: [] }
}

pub spec fn Session.unlocked(self) -> Session {
  var session = self
  session.unlock()
  session
}

pub fn Day.new(title: Str) -> Day {
  Day { title, people: Map(), games: Map(), tables: Map(), sessions: Map() }
}

pub fn Day.person(self, id: PersonId) -> read Person {
  @people.get(id) else panic("there's no such person")
}

pub fn Day.game(self, id: GameId) -> read Game { @games.get(id) else panic("there's no such game") }

pub fn Day.table(self, id: TableId) -> read Table {
  @tables.get(id) else panic("there's no such table")
}

pub fn Day.session(self, id: SessionId) -> read Session {
  @sessions.get(id) else panic("there's no such session")
}

pub fn Day.is_away(self, id: PersonId) -> Bool {
  claim result == (any _, person in @people { person.id == id and person.is_away })

  @people.get(id) is some(person) and person.is_away
}

// Returns everyone who isn't away.
pub fn Day.attending(self) -> List<Person> { @people.values().filter(person => not person.is_away) }

// Someone who had no card counts as having had an empty one.
pub fn Day.card_held_by(self, id: PersonId) -> List<Line> { @handouts?.cards.get(id) else [] }

pub fn Day.games_by(self, designer: PersonId) -> List<Game> {
  @games.values().filter(game => game.designer == designer)
}

pub fn Day.designers(self) -> List<Person> {
  @people.values().filter(person => not @games_by(person.id).is_empty())
}

pub fn Day.sessions_in_order(self) -> List<Session> {
  claim every session in result { @sessions.get(session.id) == session }
  claim every _, session in @sessions { result.has(session) }
  claim every later in 0..result.size {
    every earlier in 0..later {
      result[earlier].start <= result[later].start and result[earlier].id != result[later].id
    }
  }

  @sessions.values().sorted_by(session => (session.start, Int(session.id)))
}

// Returns the most time that a session can take, which includes teaching if it admits newcomers.
pub fn Day.longest_span(self, session: Session) -> Span {
  session.span(if session.audience is :experienced { 0 } else { @game(session.game).teach_minutes })
}

// Returns a number that nothing in this day has as its id, or had when the cards were handed out.
pub fn Day.unused_id(self) -> Int {
  claim not @people.has(PersonId(result)) and not @games.has(GameId(result))
  claim not @tables.has(TableId(result)) and not @sessions.has(SessionId(result))
  claim @carried.given_by(PersonId(result)) == 0 and @carried.received_by(PersonId(result)) == 0
  claim every id, _ in @people {
    every line in @card_held_by(id) {
      Int(line.session) != result and Int(line.game) != result and Int(line.table) != result
    }
  }

  var highest = 0
  for id, _ in @people { highest = max(highest, Int(id)) }
  for id, _ in @games { highest = max(highest, Int(id)) }
  for id, _ in @tables { highest = max(highest, Int(id)) }
  for id, _ in @sessions { highest = max(highest, Int(id)) }
  on_cards = @handouts?.ids() else []
  for id in on_cards { highest = max(highest, id) }

  // Only a file that was edited by hand can have run out of numbers, and then they start again.
  var id = if highest < last_id { highest + 1 } else { 0 }
  while @uses(id) or on_cards.has(id) { id += 1 }
  id
}

fn Day.uses(self, id: Int) -> Bool {
  @people.has(PersonId(id))
    or @games.has(GameId(id))
    or @tables.has(TableId(id))
    or @sessions.has(SessionId(id))
}

pub fn Day.put_person(edit self, person: Person) {
  require Int(person.id) <= last_id

  // Nothing else changes, so marking someone away and back again leaves the day as it was.
  claim identical(self, Day { ..old self, people: @people })
  claim if (old @people).has(person.id) { @people.keys() == (old @people).keys() }
  claim every id: PersonId {
    @people.get(id) == if id == person.id { some(person) } else { (old @people).get(id) }
  }

  @people[person.id] = person
}

pub fn Day.put_table(edit self, table: Table) {
  require Int(table.id) <= last_id
  claim identical(@carried, old @carried)

  @tables[table.id] = table
}

pub fn Day.put_game(edit self, game: Game) {
  require Int(game.id) <= last_id
  require @people.has(game.designer) and are_among(game.known_by, @people)
  claim identical(@carried, old @carried)

  @games[game.id] = game
}

pub fn Day.put_session(edit self, session: Session) {
  require Int(session.id) <= last_id and can_start_at(session.start)
  require @games.has(session.game) and @tables.has(session.table)
  require session.names_only(@people)
  claim identical(@carried, old @carried)

  @sessions[session.id] = session
}

pub fn Day.with_sessions(take self, sessions: [Session]) -> Day {
  claim every id, _ in old @sessions { result.sessions.has(id) }
  claim identical(result.carried, old @carried)

  // allow(slow-guard): it looks each mention up once.
  for session in sessions { @put_session(session) }
  self
}

pub fn Day.hand_out(edit self, handouts: Handouts) {
  require handouts.cards.all((id, _) => @people.has(id))

  @handouts = handouts
}

data Terms is Json { people: List<Person>, games: List<Game>, sessions: List<Session> }

// Returns a digest of all that the seats depend on, apart from the cards. That's neither names nor
// colors, nor the carried minutes, since balancing never moves a handed-out seat.
pub fn Day.fingerprint(self) -> Text {
  people = @people.values().map(person => Person { ..person, name: "" })
  games = @games.values().map(game => Game { ..game, title: "", color: :red })
  xxh.xxh64(json.encode(Terms { people, games, sessions: @sessions.values() }), 0).hex(16)
}

// Whether the cards are out, and the seats depend on nothing that has changed since. Someone who
// takes a removed person's id and hours leaves the fingerprint as it was, but has no card.
pub fn Day.is_as_handed_out(self) -> Bool {
  handouts = @handouts else return false
  handouts.fingerprint == @fingerprint() and @attending().all(it => handouts.cards.has(it.id))
}

pub fn Day.take_back(edit self) {
  claim @handouts is none and @differs_only_in_handouts(old self)

  @handouts = none
}

pub spec fn Day.differs_only_in_handouts(self, other: Day) -> Bool {
  identical(self, Day { ..other, handouts: @handouts })
}

pub fn Day.carry_over(edit self, ledger: Ledger) {
  proved require ledger.names_only(@people)
  require ledger.totals().0 <= most_carried

  @carried = ledger
}

pub fn Day.clear_carried(edit self) {
  claim identical(self, Day { ..old self, carried: @carried }) and @carried.total() == 0
  claim every id: PersonId { @carried.given_by(id) == 0 and @carried.received_by(id) == 0 }

  @carried = Ledger()
}

pub fn Day.clear_sessions(edit self) { @sessions = Map() }

pub fn Day.remove_session(edit self, id: SessionId) {
  claim @people == old @people and @games == old @games and @tables == old @tables
  claim keeps_just(@sessions, old @sessions, it => it.id != id)
  claim identical(@carried, old @carried)

  @sessions.retain((other, _) => other != id)
}

// The table's sessions go too.
pub fn Day.remove_table(edit self, id: TableId) {
  claim @people == old @people and @games == old @games
  claim keeps_just(@tables, old @tables, it => it.id != id)
  claim keeps_just(@sessions, old @sessions, it => it.table != id)
  claim identical(@carried, old @carried)

  @sessions.retain((_, session) => session.table != id)
  @tables.retain((other, _) => other != id)
}

// The game's sessions go too.
pub fn Day.remove_game(edit self, id: GameId) {
  claim @people == old @people and @tables == old @tables
  claim keeps_just(@games, old @games, it => it.id != id)
  claim keeps_just(@sessions, old @sessions, it => it.game != id)
  claim identical(@carried, old @carried)

  @sessions.retain((_, session) => session.game != id)
  @games.retain((other, _) => other != id)
}

// The person's games go too. So does every mention of their id, which may be given out again.
pub fn Day.remove_person(edit self, id: PersonId) {
  claim not @people.has(id) and not mentions(self, id)

  // Nothing else is lost.
  claim @tables == old @tables and keeps_just(@people, old @people, it => it.id != id)
  claim every _, game in old @games {
    game.designer == id or @games.get(game.id) == game.without(id)
  }

  claim every _, session in old @sessions {
    not @games.has(session.game) or @sessions.get(session.id) == session.without(id)
  }

  claim every other, _ in @people { @card_held_by(other) == (old self).card_held_by(other) }
  claim @carried.total() == (old @carried).total() and every other, _ in @people {
    @carried.given_by(other) == (old @carried).given_by(other)
      and @carried.received_by(other) == (old @carried).received_by(other)
  }

  if edit @handouts is some(out) { out.cards.retain((other, _) => other != id) }
  @carried.remove_person(id)
  @games.retain((_, game) => game.designer != id)
  @sessions.retain((_, session) => @games.has(session.game))
  forget_past_player(edit @games, id)
  forget_wishes(edit @sessions, id)
  @drop_person(id)
}

fn Day.drop_person(edit self, id: PersonId) {
  proved require not mentions(self, id)
  claim identical(@games, old @games) and identical(@sessions, old @sessions)
  claim identical(@handouts, old @handouts) and identical(@carried, old @carried)
  claim @tables == old @tables and keeps_just(@people, old @people, it => it.id != id)

  @people.retain((other, _) => other != id)
}

fn forget_past_player(edit games: Map<GameId, Game>, person: PersonId) {
  claim every id: GameId {
    games.get(id) == (old games).get(id).map(it => it.without(person))
  }

  for _, edit game in games { game.known_by.retain(other => other != person) }
}

fn forget_wishes(edit sessions: Map<SessionId, Session>, person: PersonId) {
  claim every id: SessionId {
    sessions.get(id) == (old sessions).get(id).map(it => it.without(person))
  }

  for _, edit session in sessions { session.set_wish(person, :automatic) }
}

spec fn Game.without(self, person: PersonId) -> Game {
  Game { ..self, known_by: @known_by.filter(it => it != person) }
}

spec fn Session.without(self, person: PersonId) -> Session {
  Session {
    ..self,
    asked_for: @asked_for.filter(it => it != person),
    left_out: @left_out.filter(it => it != person),
    set_aside: @set_aside.filter(it => it != person),
  }
}

spec fn mentions(day: Day, person: PersonId) -> Bool {
  any _, game in day.games { game.designer == person or game.known_by.has(person) }
    or any _, it in day.sessions { it.asked_for.has(person) or it.left_out.has(person) }
    or any _, it in day.sessions { it.set_aside.has(person) }
    or (day.handouts is some(out) and out.cards.has(person))
    or day.carried.mentions(person)
}

spec fn keeps_just<K: Key, V: Equal>(
  after: Map<K, V>,
  before: Map<K, V>,
  stays: fn(V) -> Bool,
) -> Bool {
  every id, _ in after { before.has(id) } and every id, it in before {
    if stays(it) { after.get(id) == it } else { not after.has(id) }
  }
}
