// Each designer's minutes given against their minutes received, over every meeting so far.
import ../rules/day { Day, Person }
import ../rules/ledger { Ledger }
import ../rules/plan { Plan }
import ../rules/wording { signed }
import ./tokens { Meeple }

// Each balance is marked with how far it has moved since `before`.
pub view Balances(plan: Plan, before: Ledger) {
  (day, ledger) = (plan.day(), plan.so_far())
  designers = day.designers()
  guests = day.people.keys().filter(person => day.games_by(person).is_empty())
  longest_bar =
    designers.map(it => max(ledger.given_by(it.id), ledger.received_by(it.id))).max() else 0
  (given, received) = ledger.totals()
  received_by_guests = guests.sum(guest => ledger.received_by(guest))

  <section class="panel" aria-labelledby="balances-title">
    <h2 id="balances-title">"Give and take"</h2>
    <p class="hint">"An hour at someone's table gives them 60 player-minutes."</p>
    if not designers.is_empty() {
      <div class="axis" aria-hidden="true"><span>"Received"</span><span>"Given"</span></div>
    }
    <ul class="balances">
      for designer in designers {
        <Balance
          day={day}
          ledger={ledger}
          before={before}
          designer={designer}
          longest_bar={max(longest_bar, 1)}
        />
      }
    </ul>
    <dl class="totals">
      <Total label="Given by players with no game" minutes={guests.sum(it => ledger.given_by(it))}/>
      if received_by_guests > 0 {
        <Total label="Received by players with no game" minutes={received_by_guests}/>
      }
      if ledger.given_by_removed > 0 {
        <Total label="Given by people since removed" minutes={ledger.given_by_removed}/>
      }
      if ledger.received_by_removed > 0 {
        <Total label="Received by people since removed" minutes={ledger.received_by_removed}/>
      }
      <div>
        <dt>"In all"</dt>
        <dd>"{received.with_commas()} received = {given.with_commas()} given"</dd>
      </div>
    </dl>
  </section>
}

view Total(label: Str, minutes: Int) {
  <div>
    <dt>{label}</dt>
    <dd>{minutes.with_commas()}</dd>
  </div>
}

view Balance(day: Day, ledger: Ledger, before: Ledger, designer: Person, longest_bar: Int) {
  carried = day.carried.balance(designer.id)
  shift = ledger.balance(designer.id) - before.balance(designer.id)

  <li data-color={day.games_by(designer.id).first()?.color}>
    <div class="who">
      <Meeple/>
      <span class="name">{designer.name}</span>
      if shift != 0 {
        <span class="shift" data-tip="What your latest change did">
          "{if shift > 0 { "up" } else { "down" }} {shift.abs()}"
        </span>
      }
      <strong class="net">"{signed(ledger.balance(designer.id))} min"</strong>
    </div>
    if carried != 0 { <div class="carried">"{signed(carried)} carried over"</div> }
    <div class="side received">
      <Bar minutes={ledger.received_by(designer.id)} longest={longest_bar} label="received"/>
    </div>
    <div class="side given">
      <Bar minutes={ledger.given_by(designer.id)} longest={longest_bar} label="given"/>
    </div>
  </li>
}

// The longest bar leaves a quarter of its side free, for its number.
view Bar(minutes: Int, longest: Int, label: Str) {
  <span class="bar" style.width="{75 * minutes / longest}%"></span>
  <span>{minutes.with_commas()}<span class="sr-only">" {label}"</span></span>
}
