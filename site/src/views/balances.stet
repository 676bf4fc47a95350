// Each designer's minutes given against their minutes received.
import ../rules/day { Person }
import ../rules/ledger { Ledger }
import ../rules/plan { Plan }
import ../rules/wording { signed }
import ./tokens { Meeple }

// Each balance is marked with how far it has moved since `before`.
pub view Balances(plan: Plan, before: Ledger) {
  (day, ledger) = (plan.day(), plan.ledger)
  designers = day.designers()
  guests = day.people.keys().filter(person => day.games_by(person).is_empty())
  longest_bar =
    designers.map(it => max(ledger.given_by(it.id), ledger.received_by(it.id))).max() else 0
  (given, received) = ledger.totals()

  <section class="panel" aria-labelledby="balances-title">
    <h2 id="balances-title">"Give and take"</h2>
    <p class="hint">"An hour at someone's table gives them 60 player-minutes."</p>
    if not designers.is_empty() {
      <div class="axis" aria-hidden="true"><span>"Received"</span><span>"Given"</span></div>
    }
    <ul class="balances">
      for designer in designers {
        <Balance plan={plan} before={before} designer={designer} longest_bar={max(longest_bar, 1)}/>
      }
    </ul>
    <dl class="totals">
      <div>
        <dt>"Given by players with no game"</dt>
        <dd>{guests.sum(guest => ledger.given_by(guest)).with_commas()}</dd>
      </div>
      <div>
        <dt>"In all"</dt>
        <dd>"{received.with_commas()} received = {given.with_commas()} given"</dd>
      </div>
    </dl>
  </section>
}

view Balance(plan: Plan, before: Ledger, designer: Person, longest_bar: Int) {
  ledger = plan.ledger
  shift = ledger.balance(designer.id) - before.balance(designer.id)

  <li data-color={plan.day().games_by(designer.id).first()?.color}>
    <div class="who">
      <Meeple/>
      <span class="name">{designer.name}</span>
      if shift != 0 {
        <span class="shift" data-tip="What your latest change did">
          "{if shift > 0 { "up" } else { "down" }} {shift.abs()}"
        </span>
      }
      <strong class="net">"{signed(ledger.balance(designer.id))} min"</strong>
    </div>
    <div class="side received">
      <Bar minutes={ledger.received_by(designer.id)} longest={longest_bar} label="received"/>
    </div>
    <div class="side given">
      <Bar minutes={ledger.given_by(designer.id)} longest={longest_bar} label="given"/>
    </div>
  </li>
}

// The longest bar leaves a quarter of its side free, for its number.
view Bar(minutes: Int, longest: Int, label: Str) {
  <span class="bar" style.width="{75 * minutes / longest}%"></span>
  <span>{minutes.with_commas()}<span class="sr-only">" {label}"</span></span>
}
