# Reviews

## 2027-01-08, at e27886a

I tried the page in Chromium: replacing a guest after handing out, carried minutes with cards out, Undo under a dialog, two tabs, full storage, a file and a saved day cut short, odd names, a phone, and 60 people with cards and carried minutes. I also ran 400 generated days through 25 random steps each (edits, locks and handing out), and compared 17,500 days whose cards are out with and without carried minutes. No rule of seating was broken, the minutes always added up, and nothing panicked. I didn't try touch or printing.

### Bugs

**1. Replacing the last guest after handing out gives a false "Can't fill", and costs others their seats.**

- **Input.** Start an empty day. Add Ann and Bo (10:00–17:00), Cy (10:00–14:00), Ann's game Azure and a table. Add three one-hour sessions for exactly 2: at 10:00 for anyone, and at 12:00 and 14:00 for people who know the game. Last, add Zed (10:00–17:00), so that Bo and Zed play all three. Mark as handed out, remove Zed, and add Yan with the same hours.
- **Right answer.** Bo and Yan play all three, and only Yan has to be told. README.md says that "Can't fill" is always true on a day this small, and that a handed-out seat is lost only to a rule, a lock, a request or another session. The page gives this answer if Yan then leaves at 16:45.
- **What it did.** Bo and Cy play the first two, and Yan has no seat. The 14:00 session says "Can't fill. Needs 2 experienced players, and has only 1", and Ann and Bo are told that it's off. A reload changes nothing.
- **How often.** I made the same swap on 500 generated days of 15 people. It lost handed-out seats needlessly on 155, and left a session unfilled on 6. The new guest can also miss spare seats that should be theirs.

**2. While cards are out, carried minutes cost a first-impression test a player.**

- **Input.** Plan the next meeting from the ticket's first meeting, so that Bo carries −180 and Ann −60. Have Ann leave at 12:00, and mark Bo away. Add Comet at 14:00 for 1–2, as first impressions, and mark as handed out. Switch Bo back, and he joins Di there. Now add Comet at 10:00 for exactly 1 of anyone.
- **Right answer.** Ann plays at 10:00, and Bo and Di at 14:00, as they do after either "Clear carried minutes" or "Take back". The ticket says that everything that comes before balancing minutes still does, "whether or not the cards are out", and README.md counts a player at a first-impression test among those things.
- **What it did.** Bo plays at 10:00, so he's no longer new, and Di is alone at the first-impression test. This is rare: it happened on 9 of the 17,500 days.

**3. Undo stops after 200 changes.**

- **Input.** At a meeting with carried minutes and one session, choose "Clear carried minutes". Move the session down and up with the arrow keys, 100 times each way. Then press Undo until it's disabled.
- **Right answer.** The carried minutes are back. README.md says "Any change can be undone until you reload, or another tab changes the day", and names no limit.
- **What it did.** Undo was disabled after 200 presses, and the carried minutes were gone for good.

### For the owner to decide

I saw each of these. They look deliberate, but could hurt a host.

- **What's carried over is the board as it stands, and not what was played.** After the ticket's first meeting, mark Di away because she'll miss the next one, and then plan it. Neither session was locked, so both empty, and "In all" goes from 360 to 0. The question still says "Everyone keeps their minutes given and received". Should it warn of sessions that aren't locked or can't fill?
- **One arrow key can erase a locked session's play, with no question.** Lock 10:00–11:15 for exactly 3, one of whom leaves at 11:15, and press Down. It empties, and the other two are seated as newcomers at that afternoon's first-impression test.
- **A carried debt uses up a newcomer.** At the ticket's second meeting, let Di know Comet, and add it for exactly 1 of anyone. With nothing carried, Di plays. With Bo's −180, Bo is taught, and is lost to any first-impression test at a later meeting. Does saving newcomers come before balancing, as the ticket may mean?
- **Removing someone never mentions their carried minutes.** Di, who has no game, goes with no question at all, and Bo's says only "This also removes 1 game". After a reload, their balances can't be brought back.
- **A designer can be new to their own game.** If Ann's Azure passes to Bo before it has been carried through a meeting, she's seated as a newcomer at its first-impression test.
- **The three Limits in README.md still stand.** I tried two of them. Where two locks clash, the loser says only "Needs 1 player, and has none". A saved day that can't be read now takes the season's minutes with it, and the warning goes at the first edit.

## 2027-01-08, a second review, at 1b21ddb

I looked where the review above didn't. In Chromium I tried touch (swiping, dragging, drawing, stretching and a second finger), printing, copying the schedule, pasted names, files in other encodings, double clicks, days of up to 200 people and 200 sessions, and edits after locking what's been played. Through a caller of the rules, I checked 125,000 generated days against my own model of seating and for wasted newcomers, and locked a session on 26,000, with and without cards out. I also compared 5,000 days that carry nothing with the code from before the ticket, and their seats were the same. No rule of seating was broken, and nothing panicked. The touch was emulated, and the printing was to PDF.

### Bugs

**1. A lock skips a session that can't fill, which can then go ahead hours after its time, and earn minutes.**

- **Input.** Start an empty day. Add Ann, Bo and Cy, Ann's Azure, Bo's Bramble and a table. Add Azure at 10:00 for exactly 3 of anyone, which can't fill, and Bramble at 14:00 for exactly 2. Once Bramble has been played, turn on its "Lock it, and all sessions that start before it ends", and save. Add Di, who'll come next time, with the hours that the dialog offers. Plan the next meeting.
- **Right answer.** Azure was never played, so "In all" is 150, Ann carries +75 and Bo −150, and all three others are new to Azure. README.md says that a lock "also locks every session that starts before it ends, so the one that ends last locks the whole day".
- **What it did.** Azure got no lock, and its own switch is disabled. Adding Di made it go ahead at 10:00 with Bo, Cy and Di, with no question. "In all" is 375, Ann carries −150 and Bo −75, and a first-impression test of Azure at the next meeting says "Needs 2 newcomers, and has none".
- **It needs no new person.** With the same three, have Azure at 10:00 for anyone, Bramble at 12:00, and Azure at 15:00 as first impressions, each for exactly 2. The morning's can't fill. Lock Bramble, and have Cy leave at 14:00. Bo and Cy have now played Azure at 10:00.
- **How often.** I took 23,824 generated days that had a session that couldn't fill, locked the one that ended last, and added one guest. On 1,280, a session that the lock should have taken in went ahead.

**2. A spare seat uses up a newcomer whom a first-impression test has room for.**

- **Input.** Start an empty day. Add Ann (10:00–17:00), Bo and Cy (10:00–14:00), Di (10:00–17:00), Ann's Azure and a table. Add three one-hour sessions: at 10:00 for 1–2 of anyone, at 12:00 for 1–2 as first impressions, and at 15:00 for exactly 1 who knows the game. There are no cards, locks, requests or carried minutes.
- **Right answer.** Di plays at 10:00 and 15:00, and Bo and Cy both give first impressions. SPEC.md asks for "saving newcomers for first-impression tests", and README.md has those tests choose before other sessions. The page gives this answer if the 10:00 session is for exactly 1.
- **What it did.** Cy takes the spare seat at 10:00, so is no longer new, and Bo is alone at the test, which shows "1 spare".
- **How often.** It's rare: on 5 of the 125,000 days, moving one newcomer, with or without a stand-in, would have saved them for the test. More often, on 17 of 2,000 days of 14 people, a test had an empty seat while a newcomer sat in a spare one at another game at the same time.

### For the owner to decide

I saw each of these too.

- **With cards out, one absence can cost two sessions where one would do.** On the sample, mark as handed out, and mark Felix away. Lantern Market at 10:00 takes Omar in his place, so both sessions of Iron Orchard are off, and four people are told. Removing that Lantern Market instead keeps both, and two are told. It follows README.md's order, but nothing points to the cheaper way.
- **The offered move can be to a time that has passed.** Ann and Bo stay all day, and Cy leaves at 15:00. Lock Bo's Bramble at 13:00 as played. Ann's Azure at 15:00, for exactly 2, is offered "Move to 11:45", and a new session starts out at 10:00. Should a lock close the time before it?
- **Editing a game rewrites its locked sessions' minutes, with no question.** Lock Ann's Azure with two newcomers. Cutting its teaching from 15 to 5 minutes takes her from −150 to −130. Passing it to Di, who wasn't at the table, moves the whole −150 to Di. A host might do either to get ready for the next meeting, and it would then be carried over.
- **Printing the board cuts off tables.** On upright Letter paper, the sample's fourth table loses its right side. Only Handouts has a Print button, and the cards print well, in dark mode too.
- **A sign-up list of "Lee, Ann" lines becomes two people for each line,** with no preview.
