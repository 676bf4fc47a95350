// A card for each person who isn't away, which says where to be and when.
import browser
import widgets/toasts
import ../rules/day { Person }
import ../rules/wording
import ../store
import ./tokens { Meeple }

pub action copy_schedule() {
  skip if running

  if await Clipboard.write(wording.announcement(store.plan)) {
    toasts.show("The schedule is copied, ready for your group's chat.", kind: :success)
  } else {
    toasts.show("This browser wouldn't copy it.", kind: :error)
  }
}

pub view HandoutsTab() {
  if store.day.people.is_empty() {
    <p class="empty">"Everyone you add will get a card here."</p>
  } else if store.day.attending().is_empty() {
    <p class="empty">"Everyone is away."</p>
  }
  <div class="handouts">
    for person in store.day.attending() { <Handout person={person}/> }
  </div>
}

view Handout(person: Person) {
  itinerary = store.plan.schedule.itinerary(person.id)

  <article class="panel">
    <header><h2>{person.name}</h2><span class="hint">{person.hours().label()}</span></header>
    if itinerary.is_empty() {
      <p class="hint">"You aren't seated yet, so ask the host."</p>
    }
    for sitting in itinerary key sitting.session.id {
      <div
        class="stop"
        data-color={sitting.game.color}
        class.running={sitting.game.designer == person.id}
      >
        <span class="time">{sitting.span.label()}</span>
        <strong><Meeple/>{sitting.game.title}</strong>
        <span class="hint">
          "{store.plan.day().table(sitting.session.table).name} · {wording.part_in(sitting, person.id)}"
        </span>
      </div>
    }
  </article>
}
