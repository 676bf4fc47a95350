// The day that a first visit opens on. One of its sessions can't fill, so there's something to fix.
import ./clock { TimeOfDay }
import ./day { Audience, Color, Day, Game, GameId, Person, PersonId, PlayMinutes, Seats }
import ./day { Session, SessionId, Table, TableId, TeachMinutes }

table Guest | label: Str | arrives: Int | leaves: Int {
  mara      | "Mara"     | 1000         | 1700
  theo      | "Theo"     | 1000         | 1700
  priya     | "Priya"    | 1000         | 1700
  jonas     | "Jonas"    | 1000         | 1700
  wen       | "Wen"      | 1000         | 1700
  ines      | "Ines"     | 1100         | 1700
  sam       | "Sam"      | 1000         | 1700
  omar      | "Omar"     | 1000         | 1530
  bea       | "Bea"      | 1000         | 1300
  kit       | "Kit"      | 1130         | 1700
  noor      | "Noor"     | 1300         | 1700
  felix     | "Felix"    | 1000         | 1600
}

table Prototype | title: Str       | designer: Guest | teach_minutes: TeachMinutes | color: Color {
  lantern       | "Lantern Market" | :mara           | 15                          | :orange
  moth          | "Moth & Flame"   | :theo           | 15                          | :yellow
  tidepool      | "Tidepool"       | :priya          | 10                          | :blue
  orchard       | "Iron Orchard"   | :jonas          | 20                          | :green
  vesper        | "Vesper Express" | :wen            | 15                          | :purple
  goblin        | "Goblin Post"    | :ines           | 10                          | :pink
  salt          | "Salt Roads"     | :omar           | 15                          | :teal
  dragons       | "Tiny Dragons"   | :kit            | 10                          | :red
}

table Spot | label: Str {
  window   | "Window table"
  long     | "Long table"
  corner   | "Corner booth"
  back     | "Back room"
}

fn Prototype.known_by(self) -> List<Guest> {
  match self {
    :lantern => [:theo, :sam]
    :moth => [:mara]
    :tidepool => [:sam, :omar, :wen]
    :orchard => [:priya]
    :vesper => [:mara, :jonas, :sam, :theo, :kit]
    :goblin => []
    :salt => [:jonas]
    :dragons => [:mara, :wen]
  }
}

pub fn sample_day() -> Day {
  var day = Day("Saturday at the Meeple Loft")
  for guest in Guest.all { day.put_person(guest.person()) }
  for prototype in Prototype.all { day.put_game(prototype.game()) }
  for spot in Spot.all {
    day.put_table(Table { id: TableId(Int(spot)), name: spot.label })
  }

  book(edit day, :lantern, :window, 1000, 60, (2, 3), :anyone)
  book(edit day, :orchard, :long, 1000, 75, (2, 2), :anyone)
  book(edit day, :tidepool, :corner, 1015, 45, (2, 2), :newcomers)
  book(edit day, :moth, :corner, 1130, 60, (3, 4), :newcomers)
  book(edit day, :goblin, :back, 1145, 50, (4, 5), :anyone)
  book(edit day, :vesper, :long, 1215, 60, (3, 4), :experienced)
  book(edit day, :lantern, :window, 1400, 45, (3, 3), :newcomers)
  book(edit day, :salt, :back, 1400, 75, (2, 3), :anyone)
  book(edit day, :tidepool, :corner, 1415, 60, (2, 3), :experienced)
  book(edit day, :orchard, :long, 1530, 75, (2, 2), :experienced)
  book(edit day, :dragons, :window, 1545, 50, (3, 5), :anyone)
  day
}

fn Guest.id(self) -> PersonId { PersonId(Int(self)) }

fn Guest.person(self) -> Person {
  Person { id: @id(), name: @label, arrives: time(@arrives), leaves: time(@leaves) }
}

fn Prototype.game(self) -> Game {
  Game {
    id: GameId(Int(self)),
    title: @title,
    designer: @designer.id(),
    teach_minutes: @teach_minutes,
    color: @color,
    known_by: @known_by().map(guest => guest.id()),
  }
}

// Times in this file are written as on a timetable, so 1330 is half past one.
fn time(written: Int) -> TimeOfDay { written / 100 * clock.hour + written % 100 }

fn book(
  edit day: Day,
  prototype: Prototype,
  spot: Spot,
  start: Int,
  play_minutes: PlayMinutes,
  seats: (Seats, Seats),
  audience: Audience,
) {
  day.put_session(Session {
    id: SessionId(day.unused_id()),
    game: GameId(Int(prototype)),
    table: TableId(Int(spot)),
    start: time(start),
    play_minutes,
    fewest: seats.0,
    most: seats.1,
    audience,
  })
}
