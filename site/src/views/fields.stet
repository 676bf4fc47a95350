// The parts that the dialogs share.
import icons { Icon }
import ../rules/clock { quarter_hour }
import ../rules/day { Day }
import ../rules/losses
import ../rules/wording
import ../store

const times_of_day = List.filled_by(clock.midnight / quarter_hour + 1, at => at * quarter_hour)

pub view TimeSelect(label: Str, time: Int, latest: Int = clock.midnight, on.pick: Int) {
  <NumberSelect
    label={label}
    number={time}
    choices={times_of_day.filter(it => it <= latest)}
    describe={it => clock.time_label(it)}
    on.pick={on.pick(value)}
  />
}

// The present number is always among the options, even if it isn't one of the usual choices.
pub view NumberSelect(
  label: Str,
  number: Int,
  choices: List<Int>,
  describe: fn(Int) -> Text,
  on.pick: Int,
) {
  <label>
    {label}
    <select value={number} on.change={on.pick(value)}>
      for choice in (choices.filter(it => it != number) + [number]).sorted() {
        <option value={choice}>{describe(choice)}</option>
      }
    </select>
  </label>
}

pub view Problem(message: Text?) {
  if message is some(text) { <p class="alert danger" role="alert">{text}</p> }
}

// It asks first only if someone would lose a locked seat.
pub fn save_and_close(save: fn(edit Day)) {
  finish_or_ask(save, "Save this change?", "Save anyway")
}

// It asks first only if `count` other things would go too, or someone would lose a locked seat.
pub fn remove_and_close(
  name: Str,
  count: Int,
  noun: Str,
  remove: fn(edit Day),
  advice: Str? = none,
) {
  warning: Text? = if count > 0 { "This also removes {count.with_noun(noun)}." } else { none }
  finish_or_ask(remove, "Remove {name}?", "Remove anyway", warning: warning, advice: advice)
}

// A warning is always a reason to ask. The advice is given only if a locked seat is at stake.
fn finish_or_ask(
  make_change: fn(edit Day),
  title: Str,
  accept: Str,
  warning: Text? = none,
  advice: Str? = none,
) {
  var next = copy store.day
  make_change(edit next)
  var sentences = List<Text>()
  if warning is some(text) { sentences.push(text) }
  lost = losses.of_change(store.plan, next)
  if not lost.is_empty() {
    sentences.push(wording.describe_losses(store.day, lost))
    if advice is some(text) { sentences.push(text) }
  }

  if sentences.is_empty() { return store.finish_editing(day => day = copy next) }
  store.replace_if_agreed(:follows_on(next), store.Question {
    title,
    detail: sentences.join("\n"),
    accept,
    is_destructive: true,
  })
}

pub view FormButtons(add_label: Str, is_new: Bool, on.remove) {
  <footer class="form-buttons">
    if not is_new {
      <button type="button" class="ghost remove" on.click={on.remove()}>
        <Icon name={icons.trash_2}/>
        "Remove"
      </button>
    }
    <button type="button" on.click={store.close_editor()}>"Cancel"</button>
    <button class="primary">
      if is_new { {add_label} } else { "Save" }
    </button>
  </footer>
}
