// What would come of saving a session: whether it fills, and what it does to the others.
import icons { Icon }
import ../rules/day { Session }
import ../rules/plan { Plan }
import ../rules/wording

pub view Outcome(plan: Plan, before: Plan, session: Session) {
  day = plan.day()

  <div class="outcome" class.cannot-fill={not plan.fills(session.id)} role="status">
    if plan.schedule.sitting(session.id) is some(sitting) {
      <strong>
        <Icon name={icons.circle_check}/>"Fills with {sitting.players.size.with_noun("player")}"
      </strong>
      <p>{wording.describe_sitting(day, sitting)}</p>
    } else {
      <strong><Icon name={icons.triangle_alert}/>"Can't fill"</strong>
      <p>{wording.why_unfilled(plan, session)}</p>
    }
    for other in day.sessions_in_order() {
      if other.id == session.id or plan.fills(other.id) == before.fills(other.id) { continue }
      if plan.fills(other.id) {
        <p class="success">"{wording.session_name(day, other)} would now fill."</p>
      } else {
        <p class="danger">"{wording.session_name(day, other)} would no longer fill."</p>
      }
    }
  </div>
}
