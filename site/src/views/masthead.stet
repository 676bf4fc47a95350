// The day's title, and the commands that apply to the whole day.
import icons { Icon }
import ../store
import ./day_menu { DayMenu }
import ./tokens { Meeple }

pub view Masthead() {
  <header class="masthead">
    <Meeple/>
    <hgroup>
      <p>"Playtest Day Tables"</p>
      <h1>{store.day.title}</h1>
    </hgroup>
    <div class="row commands">
      <button
        class="ghost icon"
        aria-label="Undo"
        data-tip="Undo"
        disabled={not store.can_undo}
        on.click={store.undo_change()}
      >
        <Icon name={icons.undo_2}/>
      </button>
      <button
        class="ghost icon"
        aria-label="Redo"
        data-tip="Redo"
        disabled={not store.can_redo}
        on.click={store.redo_change()}
      >
        <Icon name={icons.redo_2}/>
      </button>
      <DayMenu/>
    </div>
  </header>
}
