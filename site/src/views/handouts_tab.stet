// A card for each person who isn't away, which says where to be and when.
import browser
import icons { Icon }
import widgets/toasts
import ../rules/cards
import ../rules/day { Person }
import ../rules/wording
import ../store
import ./tokens { Meeple }

var wants_only_changed = false

pub action copy_schedule() {
  skip if running

  if await Clipboard.write(wording.announcement(store.plan)) {
    toasts.show("The schedule is copied, ready for your group's chat.", kind: :success)
  } else {
    toasts.show("This browser wouldn't copy it.", kind: :error)
  }
}

pub view HandoutsTab() {
  live changed = cards.changes(store.plan.schedule).map(change => change.person)
  live is_filtered = @wants_only_changed and store.day.handouts is not none

  <Controls/>
  if store.day.people.is_empty() {
    <p class="empty">"Everyone you add will get a card here."</p>
  } else if store.day.attending().is_empty() {
    <p class="empty">"Everyone is away."</p>
  } else if @is_filtered and @changed.is_empty() {
    <p class="empty">"Every card is up to date."</p>
  }
  <div class="handouts">
    for person in if @is_filtered { @changed } else { store.day.attending() } {
      <Handout person={person} has_changed={@changed.has(person)}/>
    }
  </div>
}

view Controls() {
  <div class="row controls">
    <button on.click={store.hand_out()}>
      <Icon name={icons.hand_helping}/>"Mark as handed out"
    </button>
    if store.day.handouts is none {
      <p class="hint">
        "Seats then stay as they're printed where they can, and you'll see who to tell."
      </p>
    } else {
      <button class="ghost" on.click={store.take_back()}>"Take back"</button>
      <label class="end">
        <input type="checkbox" role="switch" checked={edit @wants_only_changed}/>
        "Only changed cards"
      </label>
    }
  </div>
}

view Handout(person: Person, has_changed: Bool) {
  card = cards.card_for(store.plan.schedule, person.id)

  <article class="panel">
    <header>
      <h2>{person.name}</h2>
      if has_changed { <span class="badge warning">"Changed"</span> }
      <span class="hint">{person.hours().label()}</span>
    </header>
    if card.is_empty() {
      <p class="hint">"You aren't seated yet, so ask the host."</p>
    }
    for line in card key line.session {
      <div
        class="stop"
        data-color={store.plan.day().game(line.game).color}
        class.running={line.part is :runs}
      >
        <span class="time">{line.span.label()}</span>
        <strong><Meeple/>{line.title}</strong>
        <span class="hint">"{line.table_name} · {line.part.label}"</span>
      </div>
    }
  </article>
}
