# Reviews

## 2027-01-08, at e27886a

I tried the page in Chromium: replacing a guest after handing out, carried minutes with cards out, Undo under a dialog, two tabs, full storage, a file and a saved day cut short, odd names, a phone, and 60 people with cards and carried minutes. I also ran 400 generated days through 25 random steps each (edits, locks and handing out), and compared 17,500 days whose cards are out with and without carried minutes. No rule of seating was broken, the minutes always added up, and nothing panicked. I didn't try touch or printing.

### Bugs

**1. Replacing the last guest after handing out gives a false "Can't fill", and costs others their seats.**

- **Input.** Start an empty day. Add Ann and Bo (10:00–17:00), Cy (10:00–14:00), Ann's game Azure and a table. Add three one-hour sessions for exactly 2: at 10:00 for anyone, and at 12:00 and 14:00 for people who know the game. Last, add Zed (10:00–17:00), so that Bo and Zed play all three. Mark as handed out, remove Zed, and add Yan with the same hours.
- **Right answer.** Bo and Yan play all three, and only Yan has to be told. README.md says that "Can't fill" is always true on a day this small, and that a handed-out seat is lost only to a rule, a lock, a request or another session. The page gives this answer if Yan then leaves at 16:45.
- **What it did.** Bo and Cy play the first two, and Yan has no seat. The 14:00 session says "Can't fill. Needs 2 experienced players, and has only 1", and Ann and Bo are told that it's off. A reload changes nothing.
- **How often.** I made the same swap on 500 generated days of 15 people. It lost handed-out seats needlessly on 155, and left a session unfilled on 6. The new guest can also miss spare seats that should be theirs.

**2. While cards are out, carried minutes cost a first-impression test a player.**

- **Input.** Plan the next meeting from the ticket's first meeting, so that Bo carries −180 and Ann −60. Have Ann leave at 12:00, and mark Bo away. Add Comet at 14:00 for 1–2, as first impressions, and mark as handed out. Switch Bo back, and he joins Di there. Now add Comet at 10:00 for exactly 1 of anyone.
- **Right answer.** Ann plays at 10:00, and Bo and Di at 14:00, as they do after either "Clear carried minutes" or "Take back". The ticket says that everything that comes before balancing minutes still does, "whether or not the cards are out", and README.md counts a player at a first-impression test among those things.
- **What it did.** Bo plays at 10:00, so he's no longer new, and Di is alone at the first-impression test. This is rare: it happened on 9 of the 17,500 days.

**3. Undo stops after 200 changes.**

- **Input.** At a meeting with carried minutes and one session, choose "Clear carried minutes". Move the session down and up with the arrow keys, 100 times each way. Then press Undo until it's disabled.
- **Right answer.** The carried minutes are back. README.md says "Any change can be undone until you reload, or another tab changes the day", and names no limit.
- **What it did.** Undo was disabled after 200 presses, and the carried minutes were gone for good.

### For the owner to decide

I saw each of these. They look deliberate, but could hurt a host.

- **What's carried over is the board as it stands, and not what was played.** After the ticket's first meeting, mark Di away because she'll miss the next one, and then plan it. Neither session was locked, so both empty, and "In all" goes from 360 to 0. The question still says "Everyone keeps their minutes given and received". Should it warn of sessions that aren't locked or can't fill?
- **One arrow key can erase a locked session's play, with no question.** Lock 10:00–11:15 for exactly 3, one of whom leaves at 11:15, and press Down. It empties, and the other two are seated as newcomers at that afternoon's first-impression test.
- **A carried debt uses up a newcomer.** At the ticket's second meeting, let Di know Comet, and add it for exactly 1 of anyone. With nothing carried, Di plays. With Bo's −180, Bo is taught, and is lost to any first-impression test at a later meeting. Does saving newcomers come before balancing, as the ticket may mean?
- **Removing someone never mentions their carried minutes.** Di, who has no game, goes with no question at all, and Bo's says only "This also removes 1 game". After a reload, their balances can't be brought back.
- **A designer can be new to their own game.** If Ann's Azure passes to Bo before it has been carried through a meeting, she's seated as a newcomer at its first-impression test.
- **The three Limits in README.md still stand.** I tried two of them. Where two locks clash, the loser says only "Needs 1 player, and has none". A saved day that can't be read now takes the season's minutes with it, and the warning goes at the first edit.
