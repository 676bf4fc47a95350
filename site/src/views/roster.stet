// Everyone who might play in a session, where the host can overrule the seating.
import icons { Icon }
import ../rules/day { Session, Wish }
import ../rules/plan { Plan }
import ../rules/standing { Standing }
import ./tokens { Meeple }

pub view Roster(plan: Plan, edit session: Session) {
  <ul class="roster" aria-label="Who can play">
    for entry in standing.roster(plan, @session) key entry.person.id {
      <Entry
        entry={entry}
        wish={@session.wish_for(entry.person.id)}
        is_locked={@session.is_locked}
        on.wish={@session.set_wish(entry.person.id, value)}
      />
    }
  </ul>
}

view Entry(entry: Standing, wish: Wish, is_locked: Bool, on.wish: Wish) {
  fn toggle(pressed: Wish) {
    on.wish(if wish == pressed { :automatic } else { pressed })
  }

  <li data-status={entry.status}>
    <Meeple/>
    <strong>{entry.person.name}</strong>
    <span class="note">{entry.note}</span>
    <button
      type="button"
      class="ghost icon small"
      aria-label="Ask for {entry.person.name}"
      data-tip="Ask for them"
      aria-pressed={wish is :ask_for}
      on.click={toggle(:ask_for)}
    >
      <Icon name={icons.pin}/>
    </button>
    if not is_locked {
      <button
        type="button"
        class="ghost icon small"
        aria-label="Leave out {entry.person.name}"
        data-tip="Leave them out"
        aria-pressed={wish is :leave_out}
        on.click={toggle(:leave_out)}
      >
        <Icon name={icons.ban}/>
      </button>
    }
  </li>
}
