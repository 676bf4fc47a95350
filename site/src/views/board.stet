// The tables side by side, with the day running down them.
import ../hand
import ../rules/clock { Span }
import ../rules/layout { Placement, percent_of }
import ../rules/day { SessionId }
import ../rules/moves
import ../rules/openings { Opening }
import ../rules/wording
import ../store
import ./session_card { SessionCard }

const pixels_per_hour = 104

live hours = layout.board_hours(store.day)

pub view Board() {
  <section class="board" aria-label="Tables">
    <div class="table-names">
      for table in store.day.tables.values() {
        <button
          class="ghost small"
          aria-label="Edit {table.name}"
          on.click={store.open_editor(:table(table))}
        >
          {table.name}
        </button>
      }
    </div>
    <Ruler/>
    <div
      id="surface"
      on.touchmove={if hand.held is not none { event.prevent_default() }}
      style.height="{@hours.minutes() / clock.hour * pixels_per_hour}px"
    >
      for table in store.day.tables.values() {
        <div
          class="felt"
          on.pointerdown={hand.press(:bare_table, event)}
          style.background-size="100% {pixels_per_hour}px"
        ></div>
      }
      for opening in hand.openings_found key (opening.session.table, opening.session.start) {
        <OpeningMark opening={opening}/>
      }
      for placement in layout.placements(hand.plan) key placement.session.id {
        <PlacedSession placement={placement}/>
      }
    </div>
  </section>
}

view Ruler() {
  <div class="ruler" aria-hidden="true">
    for time in @hours.start..=@hours.end by clock.hour {
      <span style.top="{percent_of(time - @hours.start, @hours)}%">{clock.time_label(time)}</span>
    }
  </div>
}

view OpeningMark(opening: Opening) {
  column = store.day.tables.keys().find(opening.session.table) else return
  width = 100.0 / F64(store.day.tables.size)

  <div
    class="opening"
    class.costly={opening.is_costly}
    style.top="{percent_of(opening.session.start - @hours.start, @hours)}%"
    style.height="{percent_of(clock.quarter_hour, @hours)}%"
    style.left="{F64(column) * width}%"
    style.width="{width}%"
  >
    "{clock.time_label(opening.session.start)} fills"
    if opening.is_costly { ", but another won't" }
  </div>
}

view PlacedSession(placement: Placement) {
  Placement { session, span, column, lane, lanes } = placement
  width = 100.0 / F64(store.day.tables.size * lanes)

  <div
    id={card_id(session.id)}
    class="placed"
    class.held={hand.held?.id == session.id}
    style.top="{percent_of(span.start - @hours.start, @hours)}%"
    style.height="{percent_of(min(span.end, @hours.end) - span.start, @hours)}%"
    style.left="{F64(column * lanes + lane) * width}%"
    style.width="{width}%"
  >
    <SessionCard plan={hand.plan} session={session} is_crowded={lanes > 1}/>
    <button
      class="plain cover"
      aria-label="{wording.session_name(store.day, session)}, {store.day.table(session.table).name}"
      aria-describedby="board-help"
      on.click={
        is_by_key = event.click_count == 0
        if is_by_key or not hand.was_dragged { store.open_editor(:session(session)) }
      }
      on.keydown={nudge(session.id, event)}
      on.pointerdown={hand.press(:card(session.id), event)}
    ></button>
    <div class="bottom-edge" on.pointerdown={hand.press(:bottom_edge(session.id), event)}></div>
  </div>
}

fn card_id(id: SessionId) -> HtmlName { "session-{Int(id)}" }

fn nudge(id: SessionId, key: KeyEvent) {
  if key.alt or key.ctrl or key.meta { return }
  (across, down) = match key.key {
    "ArrowLeft" => (-1, 0)
    "ArrowRight" => (1, 0)
    "ArrowUp" => (0, -clock.quarter_hour)
    "ArrowDown" => (0, clock.quarter_hour)
    else => return
  }

  key.prevent_default()
  store.change(day => {
    session = day.session(id)
    nudged = if key.shift {
      moves.lengthened(day, session, down)
    } else {
      moves.moved(day, session, moves.column_of(day, session) + across, session.start + down)
    }

    day.put_session(nudged)
  })

  Window.scroll_into_view(card_id(id))
}
