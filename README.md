# Playtest Day Tables

This page is for the host of a board game playtest day, where the designers are each other's players. You draw the sessions on the tables. The page seats people, adds teaching time, saves newcomers for first-impression tests, and keeps each designer's balance of minutes given and received.

It runs in the browser with no server, and keeps your day there. It's written in Stet, whose pages are experimental, and has been tried only in Chromium.

## Run it, and plan a day

    stet run --watch    # serves the page, and prints its address
    stet release        # proves it, tests it and writes it to site/dist

A first visit opens on a sample day, which has one session to fix.

1. Vesper Express at 12:15 says "Needs 3 experienced players, and has only 1. Wen is playing Moth & Flame, 11:30–12:45." Under "Give and take", "In all" is 2,070 minutes.
2. Press **Move to 12:45, Long table**.
3. The page says "Every table fills" and "34 of 36 seats taken, in 11 sessions. Everyone has a table." "In all" is now 2,310. Wen runs that session, so Wen's balance is +60, marked "down 210".

To plan your own, choose **Day → Start an empty day**. Add the people with their hours, the games with their teaching times and past players, and the tables. Drag on a bare table to draw each session, and give it a player range and the kind of players it needs. Then print everyone's card under **Handouts**, and mark them as handed out. Any change may reshuffle the seats, so lock each session once it has been played. Afterward, choose **Day → Plan the next meeting**.

## What's proved, checked and tested

**It's proved** that nobody is seated at overlapping tables or outside their hours, that nobody counts as new to a game that they've played, and that the minutes given and received total the same. So are the figures that are carried over, the list of who to tell when cards change, and the other rules that are called proved below. The proofs go by the seats on the board, and not by who really sat down.

**The planner's seats are checked at run time,** since it isn't proved to keep those rules. The check is proved to accept a table just if it keeps them, when tables come in order of their starts. One that's refused stays empty, and says "No seating was found." Every plan is also checked for lost locks, and every saved day as it's read. The tests expect the planner never to fail a check.

**Everything else is only tested.** That includes which sessions fill, who gets each seat, whether a reason is true, and all that the page draws, drags and saves. The tests compare tens of thousands of small days with trying every seating. A *small* day has up to six people and five sessions, and there the planner's search never gives up. On a larger day each try stops after 40,000 steps, so it can miss the best answer.

## The rules

### Seating

A designer runs their own session, and neither counts toward its player range nor gives minutes there. A session that can't reach its fewest players holds nobody, teaches nobody and earns no minutes. These rules are **proved** of every seating, whether or not cards are out:

- A player is new to a game unless they played it earlier today, or are among its past players.
- Teaching time is added just when someone is new, and counts toward the next two rules.
- Nobody plays or runs two sessions that overlap, and no table holds two at once.
- Nobody is seated before they arrive or past their leaving time, and someone who's away neither plays nor runs anything.
- A session goes ahead only within its player range, with the kind of players it needs, and with nobody who was left out.
- Each session either goes ahead or has a reason, and never both.

### Who gets a seat

When sessions compete, locked ones choose first, then first-impression tests, and then the rest, each by starting time. Every table that can gets its fewest players before spare seats are filled.

A session is left unfilled only if no seating fills it along with all those that go ahead. To fill it, the page may change any seat that isn't asked for or locked, and teaching time may come or go, but it never empties another session. The search missed a seating on 2 of 10,000 generated days of 14 people and about 15 sessions, as judged by the same search with no limit.

Click a session to see why each person is or isn't seated, and to ask for someone or leave them out. Someone who's asked for gets a seat, unless it would cost a session that goes ahead, or another request. It's **proved** that no step of the planner unseats them, or a designer, once they've sat down. That doesn't cover its extra steps for cards and carried minutes.

With no cards out, nobody holds spare seats at other kinds of session if giving them up would let them take an empty seat at a first-impression test, with nobody else moving. A seat that's locked or asked for isn't spare.

After all that, seats go to the designers who owe time, counting what they've carried over. The balance is improved one seat at a time, and may not be the best possible. Someone with no game neither owes time nor is owed it. If carried minutes would cost a session, a request or a player at a first-impression test, the page starts from the seats that there'd be with nothing carried, and only passes those on. That's so with cards out too.

### Sessions that can't fill

The count in "Needs 3 players, and has only 2" is the most that the session could get, keeping the other sessions that go ahead, the locks and the requests that are met. On a larger day it may be low, or replace a reason about teaching time that the search couldn't confirm. The reason also names the earliest session that the designer plays in during the times on the card, which include teaching unless the session is for people who know the game.

Teaching time is blamed only if enough people could play but for that, and it's the table or the designer that has no time. If it's the newcomers who can't stay, the reason is a count. A designer who plays elsewhere is said to be needed there only if they're asked for or locked in, or if the search finds nobody for their own session.

The page offers a move after which the session fills and no other is emptied, and says "No clear time was found" only if there's none. A clear table comes first. Failing that, every start and table is tried, even over unused teaching time or a session that can't fill. It takes the nearest start and the earlier on a tie, then the session's own table, and then the leftmost. It's **proved** that a move passes the page's check just if the session then fills and all that went ahead still do, perhaps with other players. Finding the best move is only tested.

### Locks

Locking a session also locks every session that starts before the end on its card, with the players and times that they have. So locking the last to end locks the whole day. A lock may reshuffle later sessions, and the dialog warns if it would empty one. Sessions are unlocked one at a time.

A session that can't fill is locked with nobody, by its own switch or another's, so that it can't go ahead once its time is past. It then says "It's locked with no players." in place of any other reason, and is offered no move or advice. If it was locked already, it keeps that lock.

A lock still has to keep the rules of seating. A session that can't have all of its locked players goes ahead with the others, if they're enough. The rest stay in its lock, unless its seats are all taken when a later lock takes it in. Someone who's away stays in it even then.

Locked sessions that can have all of their players with no unlocked session's help choose first. If one of the rest needs an unlocked session to teach someone, that session chooses along with it. So of two locks that clash, the earlier wins, unless it needs a lesson that isn't locked. Then the later wins until the lesson is locked too, so a new lock can change which wins.

Before a change to a person, a game or a table costs anyone a locked seat, the page asks, and names each session with those who'd lose their seats. If you agree, it's forgotten that they played there. Changing a session itself, Undo, Redo and the Day menu don't ask this.

This much is **proved**:

- A locked session seats nobody who isn't in its lock.
- A lock leaves no session unlocked that starts before the end on its card, and adds nobody to the lock of another that can't fill. That the dialog's switch does this, and that the others keep their players, are only tested.
- Unlocking a session gives back its settings, with the same people asked for.
- If the locked sessions keep the rules by themselves, each goes ahead with all of its players. This rests on a **check of every plan**: should the planner lose one of them, only locked sessions would go ahead. One faulty lock leaves all of the day's locks outside this proof. A lock is faulty if it clashes with another, names too many or too few, names someone who's away or can't play, or needs a lesson that isn't locked. One that names nobody isn't faulty.
- Given the seats before and after a change, the page finds just those who lose a locked one, earliest session first. That it asks, and what it says, are only tested, though a limit in package.stet leaves those dialogs no other way to save.

### Cards

**Mark as handed out** remembers everyone's card, and changes no seat. Pressing it again remembers the cards as they are then, and **Take back** forgets them. The cards are followed with no search until more than a name, a color or the carried minutes change, or someone is here who has no card.

A handed-out seat is a player at a session. It follows the session when that's moved or edited, unless its game changes. It's remembered while it can't be had, so reversing a change brings it back. Nobody and nothing that's added later inherits one, and someone who's added had no card, whoever was removed before. While cards are out, this is the order of importance:

1. The rules of seating and the locks are kept.
2. Sessions are filled. Those on anyone's card choose first, then those that would fill with no cards out, and then the rest, each in the usual order, however many seats they have. One that wasn't handed out never empties one that was, unless it's locked.
3. Requests are met, though one never empties a handed-out session. One for a seat that's on a card still keeps out a session that wouldn't fill with no cards out either, or handing out could change seats.
4. As few handed-out seats as possible are lost.
5. As few new seats as possible are given. A stand-in is chosen as any player is, even if teaching them changes the others' times. Someone who had no card then takes spare seats wherever that changes no other card, except to bring back the times that were handed out.
6. Newcomers are saved, and minutes are balanced.

The search stopped short of this on 7 of 10,000 changed days of 14 people, as judged with 1,000 times the steps. Six were out by one seat, and one left a session unfilled.

A list beside the board says who to tell, and follows a drag. It gives each person the lines that are "No longer" true, with the names that were on their card, and those that are true "Now". A line changes with its times, game, table or part. New names or hours are no change, and nor is a session that's drawn again and comes out the same. Handouts marks the cards "Changed", and **Only changed cards** shows and prints just those.

This much is **proved**:

- A card has a line for just the sessions that its holder plays or runs, with the right times, game, table and part. The names on it are only tested.
- Handing out remembers the card of everyone who isn't away, and taking back forgets them all. Neither changes anything else that you entered.
- The list names exactly those who aren't away and whose cards have changed, in the order of Handouts, with just the lines that they've lost and gained, earliest first. So nobody who's left off it is due at a table or a time that their card lacks.

### Minutes, and the next meeting

**Give and take** covers every meeting so far, while the minutes under People are today's alone. A carried balance that isn't zero is under its designer's name, as "+120 carried over". Players with no game give minutes and receive none, so the designers' balances together fall short of zero by that much. There are lines for any minutes received for a game that someone no longer has, and for the carried minutes of people who were removed.

A balance is marked "up" or "down" by what the latest change did to it. Nobody is marked after loading the sample, opening a file or starting an empty day, nor after undoing or redoing one of those.

**Day → Clear carried minutes** starts a new season, and is disabled while nothing is carried. The sample, an empty day and a file with no carried minutes in it start with none.

This much is **proved**, though that the page draws these figures is only tested:

- Each player gives a session's whole length, and its designer receives that from each. Everyone's minutes so far are the carried ones plus today's, and those given and received total the same.
- The next meeting carries everyone's minutes on top of those from before, with or without a game, and away or not. So planning it changes nobody's balance, nor the total.
- The next meeting has the same people, tables and games, and no sessions or cards. A game's past players are then just those it had, and those who played or ran it today.
- Saving or removing a session, a game or a table changes nobody's carried minutes. Removing a person changes neither anyone else's nor the total, and someone who's added has none.
- Clearing sets all carried minutes to zero, and changes nothing else that you entered.

### Editing the day

Move a session by dragging it, or with the arrow keys, which keep it in view. The seats and balances follow as you go, and the board marks the clear times where it would fill. Its bottom edge, or Shift with Up or Down, changes its length. On a touch screen, rest a finger on it first. The board takes in every session, and the hours of everyone who isn't away, within one calendar day. A new session starts out with the game that has the fewest, and games whose designers are away come last.

Someone who's marked **Away this meeting** gets no card, and their own sessions can't fill. They keep their hours, games, sessions and past plays, and the requests and locks that name them. They stay away, at the next meeting too, until you switch them back.

These are **proved** of what you enter. They say nothing of the seats, which are worked out afresh after each change.

- Every designer, past player, and person asked for or left out is among the day's people. Every session has a game and a table, and starts on a quarter hour before 24:00.
- Something that you add never gets the id of anything in the day, or of a session, a game or a table on a handed-out card. It may get the id of a person who was removed.
- Saving a person changes nothing else, so marking them away and back again leaves the day as it was. That the dialog saves their other details unchanged is only tested.
- Removing a person removes their card, their games and every mention of them. Removing a game or a table removes its sessions. No other person, game, table or session is lost.

### Undo and saving

The last 200 changes can be undone, and handing out, taking back and clearing carried minutes are each one change. Undo lasts until you reload, or until another tab changes the day, which also closes any dialog or question.

The day is saved with its cards and carried minutes, and **Day** also saves or opens it as a file. A day is **checked** as it's read, and refused if it names someone or something that it lacks, starts a session off the quarter hour or at 24:00, or uses the largest id. It's also refused if its carried minutes are negative, don't total the same each way, or total over 2^56. An edit that broke these rules would fail, and change nothing.

## Speed

These are the average times for one plan in Chromium, on generated days. The last two columns are for a day that has changed since its cards were handed out.

| Day | Plain | Minutes carried | Cards out | Both |
|-|-|-|-|-|
| 14 people, about 15 sessions | 2 ms | 3 ms | 3 ms | 5 ms |
| 60 people, 60 sessions | 70 ms | 190 ms | 100 ms | 250 ms |

The slowest of 4,000 such plans for 14 people took 31 ms. With 60 people, cards out, minutes carried and 20 latecomers, a plan takes about 320 ms.

Once people times sessions is over 1,000, the board doesn't mark times during a drag, and looks for a better time only when asked. That takes a plan for each move that it tries, and about 80 of them if none works on a day of 60 people.

## Limits

- **What's carried over is the board as it stands, and not what was played.** Marking someone away for next time can empty today's unlocked sessions, and planning the next meeting doesn't warn of that. Lock what has been played, and plan the next meeting before you make changes for it.
- **Editing a game rewrites its locked sessions' minutes,** with no question, if its teaching time or its designer changes. Make such a change after planning the next meeting.
- **One arrow key can erase a locked session's play,** with no question, if a player can't stay for the new time. Undo it, or move the session back.
- **Where two locks clash,** the loser's reason may be only a count, such as "Needs 1 player, and has none." Unlock or move one of them.
- **The offered move can be to a time that has passed,** and so can a new session's start, since a lock doesn't close the time before it. Check the time, and move the session yourself if it's too early.
- **A session that fills only after a search** of the whole day's seats takes its turn after those that fill without one, and never displaces them, even if it's a first-impression test. Move or remove the session that's in its way.
- **With cards out, one absence can cost two sessions where one would do,** since sessions choose in a fixed order. Try removing the session that took a stand-in, and undo that if no fewer people have to be told.
- **A carried debt can use up a newcomer** whom a later meeting's first-impression test could have had. Leave them out of the session, or ask for someone who knows the game.
- **A designer can be new to their own game,** if it passes to someone else before a meeting where they ran it has been carried over. Add them under "Played it before today".
- **Removing someone never mentions their carried minutes,** and after a reload their balance can't be brought back. Mark them away instead, or save the day to a file first.
- **A saved day that can't be read** isn't offered as a file, and takes the season's minutes with it. The page shows the sample and a warning until the next change, after which the old text is only in the browser's storage, under "day.unread". Save to a file after each meeting.
- **Printing the board can cut off tables.** Print the cards under Handouts, or use "Copy as text" there.
- **A pasted line such as "Lee, Ann" becomes two people,** with no preview. Take the commas out of names first, or undo it.

## The code

site/src/rules has no vars or views. Start with day.stet, schedule.stet, ledger.stet, locks.stet and plan.stet, which have the main claims. Then read planner.stet, which has the stages of a plan in order. puzzle.stet states the rules of seating again for the solver, so a change to those belongs there too. The page's state is in store.stet and hand.stet, and its views are in site/src/views.

Each file's tests are beside it. They share the days in fixtures.tests and drawn_days.tests, the checks in checks.tests, and the host's steps in pages.tests. The spec functions and the tests' slow models repeat some of the code on purpose, so that one slip can't change both.

It uses Stet's look, data table, dialogs, menus, tabs, toasts, tooltips, shortcuts, MultiSelect, uploads, icons and undo. It leaves out these parts:

- extra/sortable's lists, since a session has a time and not a place in an order. Its `dragging` helper does follow the pointer.
- extra/zoomable, since a drag on the board draws a session and can't also pan.
- extra/data_table for the list of who to tell, since that's a few lines under each name, with nothing to sort.
- extra/panes, since the sidebar has one useful width, and is stacked with the board on a phone.
- widgets/range_slider, since hours and player ranges are exact values, which are easier to pick from a list.
- avatar, since a meeple in the color of a designer's game ties them to their cards.
