// A card for each person who isn't away, which says where to be and when.
import browser
import widgets/toasts
import ../rules/cards
import ../rules/day { Person }
import ../rules/wording
import ../store
import ./tokens { Meeple }

pub action copy_schedule() {
  skip if running

  if await Clipboard.write(wording.announcement(store.plan)) {
    toasts.show("The schedule is copied, ready for your group's chat.", kind: :success)
  } else {
    toasts.show("This browser wouldn't copy it.", kind: :error)
  }
}

pub view HandoutsTab() {
  if store.day.people.is_empty() {
    <p class="empty">"Everyone you add will get a card here."</p>
  } else if store.day.attending().is_empty() {
    <p class="empty">"Everyone is away."</p>
  }
  <div class="handouts">
    for person in store.day.attending() { <Handout person={person}/> }
  </div>
}

view Handout(person: Person) {
  card = cards.card_for(store.plan.schedule, person.id)

  <article class="panel">
    <header><h2>{person.name}</h2><span class="hint">{person.hours().label()}</span></header>
    if card.is_empty() {
      <p class="hint">"You aren't seated yet, so ask the host."</p>
    }
    for line in card key line.session {
      <div
        class="stop"
        data-color={store.plan.day().game(line.game).color}
        class.running={line.part is :runs}
      >
        <span class="time">{line.span.label()}</span>
        <strong><Meeple/>{line.title}</strong>
        <span class="hint">"{line.table_name} · {line.part.label}"</span>
      </div>
    }
  </article>
}
