// Adds or edits a session, and shows what saving it would do to the rest of the day.
import widgets/dialog
import ../rules/clock
import ../rules/day { Audience, GameId, Session, TableId, longest_play, most_seats, shortest_play }
import ../rules/plan { Plan }
import ../rules/wording
import ../store
import ./fields { FormButtons, NumberSelect, TimeSelect }
import ./outcome { Outcome }
import ./roster { Roster }
import ./tokens { AudienceIcon }

const seat_counts = List.filled_by(most_seats, at => at + 1)

// Past two hours, the lengths go up in quarter hours.
const play_lengths = List
  .filled_by(longest_play / 5 + 1, at => at * 5)
  .filter(it => it >= shortest_play and (it <= 2 * clock.hour or it % clock.quarter_hour == 0))

table audience_hint(audience: Audience) -> Str {
  :newcomers   => "Only people who have never played it."
  :anyone      => "Teaching time is added if anyone is new."
  :experienced => "Only people who have played it, today or before."
}

pub view SessionDialog(original: Session) {
  var session = original

  // This is the preview as it was when the lock was switched on. A locked session chooses first,
  // which can reshuffle the ones that it takes in, so only that plan has the seats that the host
  // saw.
  var plan_at_lock: Plan? = none
  live preview =
    Plan.of(@plan_at_lock?.with_lock(@session) else store.day.with_sessions([@session]))
  live is_new = not store.day.sessions.has(original.id)

  fn set_locked(is_locked: Bool) {
    if is_locked {
      seen = copy @preview
      @session.lock(seen.schedule.sitting(@session.id)?.players else [])
      @plan_at_lock = seen
    } else {
      @session.unlock()
      @plan_at_lock = none
    }
  }

  <dialog.AlertDialog class="roomy" aria-labelledby="dialog-title" on.close={store.close_editor()}>
    <form on.submit={store.finish_editing(day => day = @preview.day())}>
      <h2 id="dialog-title">
        if @is_new { "New session" } else { "Edit session" }
      </h2>
      <div class="halves">
        <div class="stack">
          <Booking session={edit @session}/>
          <AudienceChoice audience={edit @session.audience}/>
        </div>
        <div class="stack">
          <Outcome plan={@preview} before={store.plan} session={@session}/>
          <Roster plan={@preview} session={edit @session}/>
          <label>
            <input
              type="checkbox"
              role="switch"
              checked={@session.is_locked}
              on.change={set_locked(checked)}
            />
            "Lock it, and all sessions that start before it ends"
          </label>
        </div>
      </div>
      <FormButtons
        add_label="Add session"
        is_new={@is_new}
        on.remove={store.finish_editing(day => day.remove_session(original.id))}
      />
    </form>
  </dialog.AlertDialog>
}

view Booking(edit session: Session) {
  <div class="pairs">
    <NumberSelect
      label="Game"
      number={Int(@session.game)}
      choices={store.day.games.keys().map(id => Int(id))}
      describe={id => store.day.game(GameId(id)).title}
      on.pick={@session.game = GameId(value)}
    />
    <NumberSelect
      label="Table"
      number={Int(@session.table)}
      choices={store.day.tables.keys().map(id => Int(id))}
      describe={id => store.day.table(TableId(id)).name}
      on.pick={@session.table = TableId(value)}
    />
    <TimeSelect
      label="Starts"
      time={@session.start}
      latest={clock.midnight - shortest_play}
      on.pick={@session.start = value}
    />
    <NumberSelect
      label="Playing time"
      number={@session.play_minutes}
      choices={play_lengths}
      describe={minutes => clock.length_label(minutes)}
      on.pick={@session.play_minutes = value}
    />
    // Each end of the range pushes the other along, so the two never cross.
    <NumberSelect
      label="Fewest players"
      number={@session.fewest}
      choices={seat_counts}
      describe={count => "{count}"}
      on.pick={@session = Session { ..@session, fewest: value, most: max(value, @session.most) }}
    />
    <NumberSelect
      label="Most players"
      number={@session.most}
      choices={seat_counts}
      describe={count => "{count}"}
      on.pick={@session = Session { ..@session, fewest: min(value, @session.fewest), most: value }}
    />
  </div>
}

view AudienceChoice(edit audience: Audience) {
  <fieldset class="audiences">
    <legend>"Who it needs"</legend>
    for choice in Audience.all {
      <label>
        <input
          type="radio"
          name="audience"
          aria-label={wording.audience_label(choice)}
          checked={@audience == choice}
          on.change={@audience = choice}
        />
        <span>
          <strong><AudienceIcon audience={choice}/>{wording.audience_label(choice)}</strong>
          <small>{audience_hint(choice)}</small>
        </span>
      </label>
    }
  </fieldset>
}
