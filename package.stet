stet 56 sha384:658c0ceddce032c2ec93ad0d6c2df790ca35b82e3f3ce2910de0543e517042ed50e513aa28f6096ac7d51be6bb79e9c1

// The sites that the page may load from or send to. It checks each address against this as it runs (stet doc NEEDS, Pages).
limits site
  may connect to self
  // A change to a person, a game or a table goes through views/fields, which asks before it costs a
  // locked seat. The others here change only a session, or the whole day.
  only site/src/store, site/src/hand, site/src/views/board, site/src/views/trouble may use site/src/store.change
  only site/src/store, site/src/views/fields, site/src/views/session_dialog, site/src/views/day_menu may use site/src/store.finish_editing, site/src/store.replace_if_agreed
  only site/src/store, site/src/views/day_menu may use site/src/store.load

ui site/
