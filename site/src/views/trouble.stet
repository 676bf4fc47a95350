// The sessions that can't fill, and why.
import icons { Icon }
import ../rules/plan { Plan }
import ../rules/wording

pub view Trouble(plan: Plan) {
  unfilled = plan.unfilled()
  total = plan.day().sessions.size

  <section class="panel trouble" class.has-trouble={not unfilled.is_empty()}>
    <h2 aria-live="polite">
      if total == 0 {
        "No sessions yet"
      } else if unfilled.is_empty() {
        <Icon name={icons.circle_check}/>
        "Every table fills"
      } else {
        <Icon name={icons.triangle_alert}/>
        "{unfilled.size} of {total.with_noun("session")} can't fill"
      }
    </h2>
    for session in unfilled {
      <div class="problem">
        <strong>{wording.session_name(plan.day(), session)}</strong>
        <p class="hint">{wording.why_unfilled(plan, session)}</p>
      </div>
    }
  </section>
}
