// Those whose cards have changed since they were handed out, and what to tell each.
import icons { Icon }
import ../rules/cards
import ../rules/handouts { Line }
import ../rules/plan { Plan }

pub view TellList(plan: Plan) {
  if plan.day().handouts is none { return }

  changes = cards.changes(plan.schedule)

  <section class="panel tell" class.is-current={changes.is_empty()} aria-labelledby="tell-title">
    <h2 id="tell-title" aria-live="polite">
      if changes.is_empty() {
        <Icon name={icons.circle_check}/>
        "Every card is up to date."
      } else {
        <Icon name={icons.megaphone}/>
        "Tell {changes.size.with_noun("person", "people")}"
      }
    </h2>
    for change in changes key change.person.id {
      <div class="person">
        <h3>{change.person.name}</h3>
        for at, line in change.no_longer key at { <Told line={line} is_true={false}/> }
        for at, line in change.now key at { <Told line={line} is_true={true}/> }
      </div>
    }
  </section>
}

view Told(line: Line, is_true: Bool) {
  <p class="line" class.gone={not is_true}>
    <strong>
      {if is_true { "Now" } else { "No longer" }}
    </strong>
    " "
    <span>
      "{line.span.label()}, {line.title}, "
      <span class="hint">"{line.table_name}, {line.part.label}"</span>
    </span>
  </p>
}
