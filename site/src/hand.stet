// The session that the host is dragging or drawing. The day doesn't change until it's let go.
import browser
import page
import extra/sortable/dragging
import ./rules/day { Day, Session }
import ./rules/layout
import ./rules/moves { Grip, Spot }
import ./rules/openings { Opening }
import ./rules/plan { Plan }
import ./store

// `day` is the day as it was when the session was lifted.
data Hold { grip: Grip, day: Day, session: Session? = none }

var pressed_at = Spot { column: 0, time: 0 }
var hold: Hold? = none

// The browser sends a click at the end of a drag, which mustn't open the session.
pub var was_dragged = false

live drag = dragging.drag<Grip>(
  on.lift: lift(value),
  on.follow: follow(),
  on.drop: let_go(),
  on.cancel: @hold = none,
)

// A drag counts for nothing once the day has changed under it, as by Undo or another tab.
pub live held: Session? = if @hold is some(hold) and hold.day == store.day {
  hold.session
} else {
  none
}

// The plan as it would be if the session were let go now, and the one to compare that with.
pub live plan = if @held is some(session) {
  Plan.of(store.day.with_sessions([session]))
} else {
  store.plan
}

pub live baseline = if @held is none { store.previous else store.plan } else { store.plan }

// The places where the session that's being moved would fill.
pub var openings_found: List<Opening> = []

live lifted: Session? = if @hold is some(hold) and hold.grip is :card(id) {
  hold.day.session(id)
} else {
  none
}

task find_openings {
  restart on @lifted

  @openings_found = []
  session = copy (@lifted else return)
  if not openings.is_quick_to_search(store.day) { return }
  before = copy store.plan
  for start in openings.starts_to_try(before.day(), session) {
    // Each time takes a whole plan, so the drag gets a turn in between.
    await sleep(1ms)
    @openings_found += openings.openings_at(before, session, start)
  }
}

task put_back_at_escape {
  run while @hold is not none

  await Window.wait_for_key("Escape")
  @hold = none
}

task scroll_near_edges {
  run while @hold is not none

  surface = document.get_element_by_id("surface")?.as<HTMLElement>() else return
  var last_frame = await Window.next_frame()
  loop {
    now = await Window.next_frame()
    @drag.scroll_near_edges(surface, now - last_frame)
    last_frame = now
    follow()
  }
}

pub fn press(grip: Grip, pointer: PointerEvent) {
  spot = spot_at(pointer.client_x, pointer.client_y) else return
  if @drag.begin(grip, pointer.handle) { (@pressed_at, @was_dragged) = (spot, false) }
}

fn lift(grip: Grip) {
  @was_dragged = true
  @hold = Hold { grip, day: store.day }
  follow()
}

fn follow() {
  spot = spot_at(@drag.pointer.x, @drag.pointer.y) else return
  current = copy (@hold else return)
  session = moves.dragged(current.day, current.grip, @pressed_at, spot)
  if session != current.session { @hold = Hold { ..current, session } }
}

fn let_go() {
  dropped = copy @held
  @hold = none
  session = dropped else return
  if store.day.sessions.has(session.id) {
    store.change(day => day.put_session(session))
  } else {
    store.open_editor(:session(session))
  }
}

fn spot_at(x: F64, y: F64) -> Spot? {
  surface = try page.rect("#surface")
  hours = layout.board_hours(store.day)
  column = (x - surface.x) / surface.width * F64(store.day.tables.size)
  minutes = (y - surface.y) / surface.height * F64(hours.minutes())
  Spot {
    column: column.floor().to_int_clamped(0, store.day.tables.size - 1),
    time: hours.start + minutes.round().to_int_clamped(0, hours.minutes()),
  }
}
