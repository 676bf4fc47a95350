// Everyone who might play in a session, where the host can overrule the seating.
import icons { Icon }
import ../rules/day { Session, Wish }
import ../rules/plan { Plan }
import ../rules/standing { Standing }
import ./tokens { Meeple }

// `plan_at_lock` is the plan as it was when the switch was turned on.
pub view Roster(plan: Plan, edit session: Session, edit plan_at_lock: Plan?) {
  live players = plan.schedule.sitting(@session.id)?.players else []

  fn set_locked(is_locked: Bool) {
    seated = copy @players
    @plan_at_lock = if is_locked { plan } else { none }
    if is_locked { @session.lock(seated) } else { @session.unlock() }
  }

  <ul class="roster" aria-label="Who can play">
    for entry in standing.roster(plan, @session) key entry.person.id {
      <Entry
        entry={entry}
        wish={@session.wish_for(entry.person.id)}
        is_locked={@session.is_locked}
        on.wish={@session.set_wish(entry.person.id, value)}
      />
    }
  </ul>
  <label>
    <input
      type="checkbox"
      role="switch"
      checked={@session.is_locked}
      on.change={set_locked(checked)}
    />
    "Lock it, and all sessions that start before it ends"
  </label>
}

view Entry(entry: Standing, wish: Wish, is_locked: Bool, on.wish: Wish) {
  fn toggle(pressed: Wish) {
    on.wish(if wish == pressed { :automatic } else { pressed })
  }

  <li data-status={entry.status}>
    <Meeple/>
    <strong>{entry.person.name}</strong>
    <span class="note">{entry.note}</span>
    <button
      type="button"
      class="ghost icon small"
      aria-label="Ask for {entry.person.name}"
      data-tip="Ask for them"
      aria-pressed={wish is :ask_for}
      on.click={toggle(:ask_for)}
    >
      <Icon name={icons.pin}/>
    </button>
    if not is_locked {
      <button
        type="button"
        class="ghost icon small"
        aria-label="Leave out {entry.person.name}"
        data-tip="Leave them out"
        aria-pressed={wish is :leave_out}
        on.click={toggle(:leave_out)}
      >
        <Icon name={icons.ban}/>
      </button>
    }
  </li>
}
