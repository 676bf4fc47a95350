# Playtest Day Tables

A page for the host of a board game playtest day, where the designers are each other's players. You draw the sessions on the tables. The page seats people, adds teaching time, saves newcomers for first-impression tests, and keeps each designer's balance of minutes given and received.

It runs in the browser with no server, and keeps your day there. It's written in Stet, whose pages are experimental, and has been tried only in Chromium.

    stet run --watch    # serves the page, and prints its address
    stet release        # proves it, tests it and writes it to site/dist

## Using it

It opens on a sample day, which has one table that can't fill. To begin your own, choose **Day → Start an empty day**.

- **Draw** a session by dragging on a bare table, and give it a player range and the kind of players it needs.
- **Move** it by dragging, or with the arrow keys. The seats and balances follow as you go, and the board marks the times where it would fill. Its bottom edge, or Shift with Up or Down, changes its length. On a touch screen, rest a finger on it first.
- **Click** it to see why each person is or isn't seated. You can ask for someone, leave someone out, or lock the seats. Any change may reshuffle the seats that aren't locked, so lock a session once it has been played.
- **People** and **Games** have the hours, teaching times and past players. **Handouts** has a card for each person.
- **Day** saves or opens a file, or plans the next meeting, where today's players are no longer new. Any change can be undone until you reload, or another tab changes the day.

## The rules

These are **proved**, for every seating that the page can work out:

- Nobody counts as new to a game after an earlier session of it, whether that was today or before. Every other player counts as new.
- Teaching time is added just when someone is new, and counts toward the next two rules.
- Nobody plays or runs two sessions that overlap, and no table holds two at once.
- Nobody is seated before they arrive or past their leaving time.
- A session goes ahead only within its player range, with the kind of players it needs, and with nobody who was left out.
- Each player gives a session's whole length, and its designer receives that from each. The minutes given and received total the same.
- At the next meeting, a game's past players are just those it had, and those who were seated at it today.

A planner, which isn't proved, proposes the seats. A proved `Schedule` checks each table that's proposed, and would leave it empty if it broke a rule. So the proofs don't say that any table fills. These are **only tested**:

- That a session is left unfilled only if no seating fills it along with all those that go ahead. To fill it, the page may change any seat that isn't asked for or locked, and teaching time may come or go. It never empties another session.
  - **Up to six people and five sessions,** the search never gives up, so "Can't fill" is always true. The tests compare over 20,000 such days with trying every seating.
  - **On a larger day,** it stops after 40,000 steps, a few milliseconds, on each try at a session. So it can miss a seating, and did on **2 of 10,000** generated days, as judged by the same search with no limit. Those days had 14 people, about three in five of them coming late or leaving early, 8 games, and about 15 sessions on 3 tables. The tests repeat the first 1,000. Misses on still larger days haven't been counted.
- That newcomers are saved, that seats go to designers who owe time, and that people who are asked for or locked in keep their seats. The balance is improved one seat at a time, and may not be the best possible.
- The reasons, the suggested moves, dragging, saving, and all that the page draws.

## Where the brief was silent

- A designer runs their own session. They don't count toward its player range, and give no minutes there.
- A session that can't reach its fewest players doesn't go ahead. It holds nobody, teaches nobody and earns no minutes.
- When sessions compete, locked ones choose first, then first-impression tests, and then the rest, each by starting time. Every table that can gets its fewest players before spare seats are filled.
- A session that fills only after a search of the whole day's seats takes its turn, in that same order, after those that fill without one. So it never displaces them.
- When a session is short of players, its reason names the earliest overlapping session that its designer plays in. The overlap goes by the times on its card, which include teaching unless it's for people who know the game.
- Players with no game give minutes and receive none, so the designers' balances together fall short of zero by that much.
- The board takes in everyone's hours, within one calendar day. Sessions start on quarter hours.
- Planning for 14 people and 15 sessions takes about 2 ms, and took 32 ms on the slowest of those 10,000 days. For 60 people and 60 sessions it takes a tenth or two of a second. Once people times sessions is over 1,000, the board doesn't mark times during a drag, and looks for a better time only when asked.

## The code

site/src/rules has no vars or views. Start with day.stet, schedule.stet and ledger.stet, which have most of the claims, and then planner.stet. What recruiting.stet can't fill goes to reseating.stet, and puzzle.stet states the rules for its solver, so a change to the rules of seating belongs there too. The page's state is in store.stet and hand.stet, and its views are in site/src/views.

It uses Stet's look, data table, dialogs, menus, tabs, toasts, tooltips, shortcuts, MultiSelect, uploads, icons and undo. It leaves out these parts:

- extra/sortable's lists, since a session has a time and not a place in an order. Its `dragging` helper does follow the pointer.
- extra/zoomable, since a drag on the board draws a session and can't also pan.
- extra/panes, since the sidebar has one useful width, and is stacked with the board on a phone.
- widgets/range_slider, since hours and player ranges are exact values, which are easier to pick from a list.
- avatar, since a meeple in the color of a designer's game ties them to their cards.
