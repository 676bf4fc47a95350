// The sessions that can't fill, and why.
import icons { Icon }
import ../hand
import ../rules/clock
import ../rules/day { Day, Session }
import ../rules/openings
import ../rules/plan { Plan }
import ../rules/wording
import ../store

pub view Trouble(plan: Plan) {
  unfilled = plan.unfilled()
  total = plan.day().sessions.size

  <section class="panel trouble" class.has-trouble={not unfilled.is_empty()}>
    <h2 aria-live="polite">
      if total == 0 {
        "No sessions yet"
      } else if unfilled.is_empty() {
        <Icon name={icons.circle_check}/>
        "Every table fills"
      } else {
        <Icon name={icons.triangle_alert}/>
        "{unfilled.size} of {total.with_noun("session")} can't fill"
      }
    </h2>
    if unfilled.is_empty() and total > 0 { <p class="hint">{wording.summary(plan)}</p> }
    for session in unfilled {
      <div class="problem">
        <strong>{wording.session_name(plan.day(), session)}</strong>
        <p class="hint">{wording.why_unfilled(plan, session)}</p>
        if hand.held is none and not session.is_locked_empty() { <Remedy session={session}/> }
      </div>
    }
  </section>
}

type Search = looking | found(Session) | exhausted

// Offers the best move that fills the session and empties no other table.
view Remedy(session: Session) {
  var search = Search.looking
  var asked_about: Day? = none
  live is_wanted = openings.is_quick_to_search(store.day) or @asked_about == store.day
  live is_designer_away =
    store.day.games.get(session.game) is some(game) and store.day.is_away(game.designer)

  task look {
    run while @is_wanted
    restart on store.day

    @search = :looking
    for moved in openings.moves_to_try(store.plan, session) {
      await sleep(1ms)
      if openings.is_good_move(store.plan, moved) {
        @search = :found(moved)
        return
      }
    }

    @search = :exhausted
  }

  match @search {
    _ if not @is_wanted => <button class="small" on.click={@asked_about = store.day}>
      "Look for a better time"
    </button>
    :looking => <button class="small" disabled>"Looking for a better time…"</button>
    :found(moved) => {
      <button class="small" on.click={store.change(day => day.put_session(moved))}>
        <Icon name={icons.wand_sparkles}/>
        "Move to {clock.time_label(moved.start)}, {store.day.tables.get(moved.table)?.name else ""}"
      </button>
    }
    :exhausted => <p class="hint">
      "No clear time was found for it."
      if not @is_designer_away { " Try changing who it needs." }
    </p>
  }
}
