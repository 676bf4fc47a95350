# Playtest Day Tables

A page for the host of a board game playtest day, where the designers are each other's players. You draw the sessions on the tables. The page seats people, adds teaching time, saves newcomers for first-impression tests, and keeps each designer's balance of minutes given and received.

It runs in the browser with no server, and keeps your day there. It's written in Stet, whose pages are experimental, and has been tried only in Chromium.

    stet run --watch    # serves the page, and prints its address
    stet release        # proves it, tests it and writes it to site/dist

## Using it

It opens on a sample day, which has one table that can't fill. To begin your own, choose **Day → Start an empty day**.

- **Draw** a session by dragging on a bare table, and give it a player range and the kind of players it needs.
- **Move** it by dragging, or with the arrow keys, which keep it in view. The seats and balances follow as you go, and the board marks the clear times where it would fill. Its bottom edge, or Shift with Up or Down, changes its length. On a touch screen, rest a finger on it first.
- **A session that can't fill** is offered a move after which it fills and empties no other. A clear table comes first. Failing that, every start and table is tried, even over unused teaching time or a session that can't fill. It takes the nearest start and the earlier on a tie, then its own table, and then the leftmost.
- **Click** a session to see why each person is or isn't seated. You can ask for someone, leave someone out, or lock the seats. Any change may reshuffle the seats that aren't locked, so lock a session once it has been played. That also locks every session that starts before it ends, so the one that ends last locks the whole day. A lock may reshuffle later sessions, and the dialog warns if it would empty one. Sessions are unlocked one at a time.
- **A lock takes in a session that can't fill, too,** with no players, so that it can't go ahead once its time is past. One that's already locked keeps its lock as it is. Its own switch works as well, and goes by the end time on its card. A session that's locked with nobody says "It's locked with no players.", in place of any other reason, and is offered no move or advice. Unlocking it gives back its requests.
- **People** and **Games** have the hours, teaching times and past players. **Handouts** has a card for each person who's coming.
- **Away this meeting**, in a person's dialog, takes them off every table, and their own sessions can't fill. They keep their hours, games, sessions and past plays, and the requests and locks that name them. They stay away, at the next meeting too, until you switch them back.
- **Before a change to a person, a game or a table costs anyone a locked seat,** the page asks, and names each session with those who'd lose their seats. A lock still has to keep the rules of seating, so if you agree, it's forgotten that they played there. Changing a session itself, Undo, Redo and the Day menu don't ask this.
- **Day** saves or opens a file, or plans the next meeting, where today's players are no longer new and everyone's minutes are carried over. The last 200 changes can be undone until you reload, or another tab changes the day, which also closes any dialog or question.
- **A balance is marked "up" or "down"** by what the latest change did to it. Nobody is marked after loading the sample, opening a file or starting an empty day, nor after undoing or redoing one of those.

## Once the cards are out

**Mark as handed out,** under Handouts, remembers everyone's card and changes no seat. Pressing it again remembers the cards as they are then, and **Take back** forgets them. Each is one step of Undo. They're saved with the day, and the next meeting has none.

A handed-out seat is a player at a session. It follows the session when that's moved or edited, unless its game changes. It's remembered while it can't be had, so reversing a change brings it back. Nobody and nothing that's added later inherits one, and someone who's added later had no card, whoever was removed before. While cards are out, this is the order of importance:

1. The rules of seating, and locks.
2. Filling sessions. One that wasn't handed out never empties one that was, unless it's locked.
3. Those you ask for.
4. Losing as few handed-out seats as possible.
5. Giving as few new seats as possible. But someone who had no card then takes spare seats, wherever that changes no other card.
6. Saving newcomers, and balancing minutes.

**A list beside the board says who to tell,** and follows a drag. It names each person whose card has gained or lost a line, or has one whose times, game, table or part differ, with what's "No longer" true and what's true "Now". A new name or new hours are no change, and nobody who's away is listed. Handouts marks those cards "Changed", and **Only changed cards** shows and prints just those.

## From one meeting to the next

**Plan the next meeting** carries over each person's minutes given and received, on top of any that were carried before. That's for everyone, with or without a game, and away or not. It changes nobody's balance, and nothing that you do to today's sessions changes what was carried. Someone who's added later starts with none.

**Give and take** covers every meeting so far, and a designer whose carried balance isn't zero has it under their name, as "+120 carried over". The minutes under People are today's alone. Seats go to designers who owe time by the whole balance, and all that comes before balancing minutes still does. So where going by it would cost a session, a request or a player at a first-impression test, the page starts from the seats that there'd be with nothing carried, and only passes those on. That's so whether or not the cards are out.

**Day → Clear carried minutes** starts a new season, and is one step of Undo. It's disabled while nothing is carried. Carried minutes are saved with the day. Older saved days, the sample and an empty day have none.

## The rules

Two things go for all of the proofs:

- **They go by the seats on the board, and not by who really sat down.** If a change reshuffles a session that has been played, that also changes who counts as new, and the minutes that are carried over. So lock what has been played.
- **"Changes nothing else" means what you entered, and not the seats.** Those are worked out afresh after each change. Saving a person, unlocking, taking back the cards or clearing carried minutes can all move them.

These are **proved**, for every seating that the page can work out:

- Nobody counts as new to a game if they played it earlier today, or are among its past players. Every other player counts as new.
- Teaching time is added just when someone is new, and counts toward the next two rules.
- Nobody plays or runs two sessions that overlap, and no table holds two at once.
- Nobody is seated before they arrive or past their leaving time. Someone who's away neither plays nor runs anything.
- A session goes ahead only within its player range, with the kind of players it needs, and with nobody who was left out. A locked one seats nobody who isn't in its lock.
- Each player gives a session's whole length, and its designer receives that from each. The minutes given and received total the same.
- Each session either goes ahead or has a reason, and never both. Whether the reason is true is only tested.

These are **proved** of what you enter:

- Every designer, past player, and person asked for or left out is among the day's people. Every session has a game and a table, and starts on a quarter hour before 24:00.
- Something that you add never gets the id of anything in the day, or of a session, a game or a table on a handed-out card. It may get the id of a person who was removed.
- Locking a session leaves none unlocked that starts before the end on its card. One that can't fill is locked with nobody, or keeps the lock that it had. That the dialog's switch does this is only tested.
- Locking a session and then unlocking it gives back its settings, with the same people asked for. The sessions that were locked along with it stay locked.
- Saving a person changes nothing else, so marking them away and back again leaves the day as it was. That the dialog saves their other details unchanged is only tested.
- Removing a person removes their card, their games and every mention of them. Removing a game or a table removes its sessions. No other person, game, table or session is lost.
- The next meeting has the same people, tables and games, and no sessions or cards. A game's past players are then just those it had, and those who played or ran it today.

These are **proved** of carried minutes:

- The next meeting carries each person's minutes given and received today, on top of those carried before. So planning it changes nobody's balance, nor the total.
- Saving or removing a session, a game or a table changes nobody's carried minutes. Nor does saving a person, handing out or taking back.
- Removing a person changes neither anyone else's carried minutes nor the total that's carried.
- Someone who's added has none. Clearing them sets everyone's to zero, and changes nothing else.
- Each person's minutes so far are the carried ones plus today's, and the minutes given and received still total the same. That "Give and take" draws those figures is only tested.

These are **proved** of the cards, and the rules of seating above hold whether or not they're out:

- A card has a line for just the sessions that its holder plays or runs, with the right times, game, table and part. The names on it are only tested.
- Handing out remembers the card of everyone who isn't away, and taking back forgets them all. Neither changes anything else.
- The list of who to tell names exactly those who aren't away and whose cards have changed, in the order of Handouts. Each has just the lines that they've lost and gained, earliest first. So nobody who's left off it is due at a table or a time that their card lacks. A renamed table counts as the same one, so nobody is told its new name.

These are **proved in part**:

- **The question about locked seats.** Given the seats before and after a change, it's proved that the page finds just those who lose a locked one, earliest session first. That it asks before every change to a person, a game or a table, and what it then says, are only tested. Those dialogs can't save in any other way, though, by a limit in package.stet.
- **The move that's offered.** It's proved that a move passes the page's check just if its session then fills, and all that went ahead still do. They may have other players. That the page offers the best such move, and says "No clear time was found" only if there's none, is only tested, by making every move on 210 days.
- **Requests, and sessions that fill.** A planner proposes the seats, in several steps. It's proved that no step unseats someone who was asked for, or a session's designer, once they've sat down. That doesn't cover the extra steps that it takes when minutes are carried over or cards are out.

The planner isn't proved to keep the rules of seating, so the proofs above rest on what's **checked at run time**:

- **Each table that's proposed.** The check is proved to accept it just if it keeps the rules, when tables come in order of their starts. One that's refused stays empty, and says "No seating was found."
- **The locks, on every plan.** If the locked sessions keep the rules by themselves, each goes ahead with all of its players. That's proved, but by way of this check: should the planner lose one of them, only locked sessions would go ahead. One faulty lock leaves all of the day's locks outside the proof. A lock is faulty if it clashes with another, names too many or too few, names someone who's away or can't play, or needs a lesson that isn't locked. One that names nobody isn't faulty, and leaves the proof of the others as it is.
- **A day that's read from a file or the browser.** It's refused if it names someone or something that it lacks, starts a session off the quarter hour or at 24:00, or uses the largest id. It's also refused if its carried minutes are negative, don't total the same each way, or total over 2^56, which leaves room to add today's. An edit on the page that broke these rules would fail, and change nothing.

The tests expect the planner never to fail those checks. Apart from the locks, the proofs don't say that any table fills. The rest is **only tested**:

- That a session is left unfilled only if no seating fills it along with all those that go ahead. To fill it, the page may change any seat that isn't asked for or locked, and teaching time may come or go. It never empties another session.
  - **Up to six people and five sessions,** the search never gives up, so "Can't fill" is always true. The tests compare over 20,000 such days with trying every seating. Of those, 4,000 draw on all the times that a day may have: any hours, 1 to 60 minutes of teaching, and 15 to 480 of play.
  - **On a larger day,** it stops after 40,000 steps, a few milliseconds, on each try at a session. So it can miss a seating, and did on **2 of 10,000** generated days, as judged by the same search with no limit. Those days had 14 people, about three in five of them coming late or leaving early, 8 games, and about 15 sessions on 3 tables. The tests repeat the first 1,000. On days built so that every session could go ahead, it missed none on 200 with 30 people, or on 40 with 60.
- That someone who's asked for gets a seat, unless it would cost a session that goes ahead, or another seat that was asked for. The same search does this, with the same limit, and the tests compare 6,000 small days with trying every seating.
- That just after you lock a session, it and all that start before it ends have the same players and times, though see Limits for two locks that clash.
- That newcomers are saved. With no cards out, nobody holds spare seats at other kinds of session, of any game, if giving them up would let them take an empty seat at a first-impression test, with nobody else moving. A seat that's locked or asked for isn't spare. The tests try every such move on 8,000 days.
- That seats go to designers who owe time. The balance is improved one seat at a time, and may not be the best possible.
- That carried minutes cost nothing that comes before the balance. The tests compare 2,000 days with and without them, and 6,000 more whose cards are out. They also compare 3,000 small days that have them with trying every seating, and 3,000 more whose cards are out.
- That handing out changes no seat. The cards keep a fingerprint of the day, and are followed with no search until more than a name, a color or the carried minutes change, or someone is here who has no card.
- The order of importance while cards are out, and so that a handed-out seat is lost only to a rule of seating, a lock, a request, or a session that otherwise couldn't fill.
  - **Up to six people and five sessions,** the seats lost and given are the fewest possible, for the sessions that go ahead and the requests that are met. The tests compare 6,000 such days with trying every seating.
  - **On a larger day,** each try has the same 40,000 steps, so the search may stop short. It did on **7 of 10,000** days of 14 people, as judged by the same search with 1,000 times the steps. Those were the days above, with one to three changes after handing out. Three lost one seat too many, three gave one too many, and one left a session unfilled. The tests repeat the first 500. They also check, on days of up to 60 people, that nobody loses a seat that they could simply sit down in, or take from a stand-in.
- That a reason is true. Teaching time is blamed only if enough people could play but for that. The count in "Needs 3 players, and has only 2" is the most that the session could get, keeping the other sessions that go ahead, the locks, and the requests that are met.
  - **Up to six people and five sessions,** the count is exact. The tests compare 6,000 such days with trying every seating.
  - **On a larger day, the count may be low,** since the search has the same limit on steps. It may also stand in for a reason about teaching time that the search couldn't confirm.
- The marks during a drag, dragging, saving, and all that the page draws.

## Where the brief was silent

- A designer runs their own session. They don't count toward its player range, and give no minutes there.
- A session that can't reach its fewest players doesn't go ahead. It holds nobody, teaches nobody and earns no minutes.
- When sessions compete, locked ones choose first, then first-impression tests, and then the rest, each by starting time. Every table that can gets its fewest players before spare seats are filled.
- Among locked sessions, those that can have all of their players with no unlocked session's help choose first. If one of the rest needs an unlocked session to teach someone, that session chooses along with it.
- A locked session that can't have all of its players goes ahead with the others, if they're enough. The rest stay in its lock, unless its seats are all taken when a later lock takes it in. Someone who's away stays in it even then.
- Teaching time is blamed where the table or the designer has no time for it. If it's the newcomers who can't stay, the reason is a count. A designer who plays elsewhere is said to be needed there only if they're asked for or locked in, or if the search finds nobody for their own session.
- When a session is short of players, its reason names the earliest overlapping session that its designer plays in. The overlap goes by the times on its card, which include teaching unless it's for people who know the game.
- Players with no game give minutes and receive none, so the designers' balances together fall short of zero by that much. If one carried over minutes received for a game that they once had, "Give and take" has a line for those. For a seat, they neither owe time nor are owed it, whatever they've carried over.
- Removing a person changes nobody else's carried minutes. Their own stay in "In all", on lines for people who were removed, so that the minutes given and received still total the same. Clearing carried minutes clears those too.
- The board takes in every session, and the hours of everyone who isn't away, within one calendar day. Sessions start on quarter hours.
- A new session starts out with the game that has the fewest. Games whose designers are away come last.
- While cards are out, sessions that compete go in the order above, however many seats each has. Handed-out ones choose first, then those that would fill with no cards out, and then the rest. A session counts as handed out while it's on anyone's card.
- A request never empties a handed-out session. One for a seat that's on a card still keeps out a session that wouldn't fill with no cards out either, or handing out could change seats.
- Someone who had no card may add or save teaching time at a spare seat only if that brings back the times that were handed out. A stand-in is chosen as any player is, even if teaching them then changes the others' times.
- A "No longer" line has the names that were on the card. A session that's removed and drawn again inherits no seats, but changes no card that comes out the same.
- Planning for 14 people and 15 sessions takes about 2 ms, and took 32 ms on the slowest of those 10,000 days. For 60 people and 60 sessions it takes a tenth or two of a second. While cards are out, it's about 5 ms for 14 people, and was 35 ms on the slowest of 3,000 days, and it's a quarter of a second for 60. With minutes carried over, a plan takes up to about twice as long. Checking the reasons adds to these times, by about 60% for 14 people and 10% for 60. Once people times sessions is over 1,000, the board doesn't mark times during a drag, and looks for a better time only when asked. That takes a plan for each move that it tries, and about 80 of them if none works on a day of that size.

## Limits

- **What's carried over is the board as it stands, and not what was played.** Marking someone away for next time can empty today's unlocked sessions, and planning the next meeting doesn't warn of that. Lock what has been played, and plan the next meeting before you make changes for it.
- **Editing a game rewrites its locked sessions' minutes,** with no question, if its teaching time or its designer changes. Make such a change after planning the next meeting.
- **One arrow key can erase a locked session's play,** with no question, if a player can't stay for the new time. Undo it, or move the session back.
- **Two locks can clash,** and no seating keeps both. The earlier wins, unless it needs a lesson that isn't locked. Then the later wins until the lesson is locked too, so a new lock can change which wins. The dialog shows what that would empty. The loser's reason may be only a count, such as "Needs 1 player, and has none." Unlock or move one of them.
- **The offered move can be to a time that has passed,** and so can a new session's start, since a lock doesn't close the time before it. Check the time, and move the session yourself if it's too early.
- **A session that fills only after a search** of the whole day's seats never displaces one that fills without it, even if it's a first-impression test. Move or remove the session that's in its way.
- **With cards out, one absence can cost two sessions where one would do,** since sessions choose in a fixed order. Try removing the session that took a stand-in, and undo that if no fewer people have to be told.
- **A carried debt can use up a newcomer** whom a later meeting's first-impression test could have had. Leave them out of the session, or ask for someone who knows the game.
- **A designer can be new to their own game,** if it passes to someone else before a meeting where they ran it has been carried over. Add them under "Played it before today".
- **Removing someone never mentions their carried minutes,** and after a reload their balance can't be brought back. Mark them away instead, or save the day to a file first.
- **A saved day that can't be read** isn't offered as a file, and takes the season's minutes with it. The page shows the sample and a warning until the next change, after which the old text is only in the browser's storage, under "day.unread". Save to a file after each meeting.
- **Printing the board can cut off tables.** Print the cards under Handouts, or use "Copy as text" there.
- **A pasted line such as "Lee, Ann" becomes two people,** with no preview. Take the commas out of names first, or undo it.

## The code

site/src/rules has no vars or views. Start with day.stet, schedule.stet, ledger.stet, locks.stet and plan.stet, which have the main claims, and then planner.stet. What recruiting.stet can't fill goes to reseating.stet, and puzzle.stet states the rules for its solver, so a change to the rules of seating belongs there too. shortages.stet uses that solver to check the reasons. While cards are out, keeping.stet uses it to choose the sessions and their players, and cards.stet works out who to tell. next_day.stet carries the minutes over. The page's state is in store.stet and hand.stet, and its views are in site/src/views.

It uses Stet's look, data table, dialogs, menus, tabs, toasts, tooltips, shortcuts, MultiSelect, uploads, icons and undo. It leaves out these parts:

- extra/sortable's lists, since a session has a time and not a place in an order. Its `dragging` helper does follow the pointer.
- extra/zoomable, since a drag on the board draws a session and can't also pan.
- extra/data_table for the list of who to tell, since that's a few lines under each name, with nothing to sort.
- extra/panes, since the sidebar has one useful width, and is stacked with the board on a phone.
- widgets/range_slider, since hours and player ranges are exact values, which are easier to pick from a list.
- avatar, since a meeple in the color of a designer's game ties them to their cards.
