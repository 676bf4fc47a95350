// Everyone in the group, with a picture of each one's day.
import fields
import extra/data_table { column }
import ../rules/clock { Span }
import ../rules/day { Person, PersonId }
import ../rules/layout { percent_of }
import ../store
import ./tokens { Meeple }

data Row { id: Int, name: Text, leaves: Int, given: Int, received: Int }
Row is fields.Fields

live hours = layout.board_hours(store.day)

pub fn add_people() {
  id = PersonId(store.day.unused_id())
  store.open_editor(:person(Person { id, name: "", arrives: @hours.start, leaves: @hours.end }))
}

fn row_for(person: Person) -> Row {
  Row {
    id: Int(person.id),
    name: person.name,
    leaves: if person.is_away { 0 } else { person.leaves },
    given: store.plan.ledger.given_by(person.id),
    received: store.plan.ledger.received_by(person.id),
  }
}

pub view PeopleTab() {
  live rows = store.day.people.values().map(person => row_for(person))
  live columns = [
    column("name", "Name"),
    column("leaves", "Here"),
    column("day", "Their day, {@hours.label()}", cell_class: "day-cell", has_data: false),
    column("given", "Given"),
    column("received", "Received"),
  ]
  live table = data_table.table(@rows, row => "{row.id}", @columns)

  <section class="panel">
    <p class="hint">
      "Click a name to change their hours, or to mark them away. A solid block is a session that they run, and a pale one is a game that they play."
    </p>
    <data_table.Table table={@table} label="People" empty="Nobody is coming yet." cards={false}>
      view cell(row, field) {
        person = store.day.people.get(PersonId(row.id)) else return
        match field {
          "name" => <Name person={person}/>
          "leaves" if person.is_away => <span class="badge">"Away"</span>
          "leaves" => "{person.hours().label()}"
          "day" => if not person.is_away { <Timeline person={person}/> }
          "given" => "{row.given.with_commas()} min"
          else => "{row.received.with_commas()} min"
        }
      }
    </data_table.Table>
    if @rows.size > 25 or @table.page_count > 1 { <data_table.Footer table={@table}/> }
  </section>
}

view Name(person: Person) {
  <button
    class="ghost small name"
    aria-label="Edit {person.name}"
    data-color={store.day.games_by(person.id).first()?.color}
    on.click={store.open_editor(:person(person))}
  >
    <Meeple/>
    <strong>{person.name}</strong>
  </button>
}

view Timeline(person: Person) {
  <div class="timeline">
    <Block span={person.hours()} class="stay"/>
    for sitting in store.plan.schedule.itinerary(person.id) key sitting.session.id {
      is_running = sitting.game.designer == person.id
      <Block
        span={sitting.span}
        class={if is_running { "stop running" } else { "stop" }}
        data-color={sitting.game.color}
        data-tip="{sitting.game.title}, {sitting.span.label()}"
      >
        {sitting.game.title}
      </Block>
    }
  </div>
}

view Block(span: Span, children: view(), ...span) {
  <span
    style.left="{percent_of(span.start - @hours.start, @hours)}%"
    style.width="{percent_of(span.minutes(), @hours)}%"
    ...
  >
    children()
  </span>
}
