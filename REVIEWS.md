# Reviews

## 2027-01-08, at 30bd0de

Two small bugs, both in Your Park's controls. I found none in the water, the verdict, the ranger's plans or saving.

### What I tried

All of it was on the built page in Chromium, with a mouse, a keyboard and an emulated touch screen. Squares are (column, row), from (0, 0) at the top left.

- 234 generated parks, compared with a separate model written from README.md's rules. I asked the ranger in each, and reshaped the park under any plan, by 575 rocks, flows, promises, Undos and Redos in all. The model agreed on whether each plan stayed, its figures, what was dug, the verdict, the ledger and the star.
- The ranger's plan in each of the seven parks, through to its silver star and a reload.
- H pressed ten times and held down in slow parks. The longest wait was about 3 seconds.
- Double clicks and double taps, held Enter, shortcuts behind a dialog, and a drag let go off the canvas.
- Two tabs, with one of them frozen or brought back by the Back button. Full storage that's then freed. Nine damaged saves.

### Bugs

**1. A double click on "Cancel" or "Reset" also puts a rock on the ground behind the dialog.**

- Input: in a window of 1920 by 1080 with nothing saved, open Your Park and dig Old Thunder RRRRUUUULUU. Pick Granite, press "Reset the park", and double-click the middle of "Cancel", with the clicks about 120 ms apart.
- Right answer: nothing changes. README.md says that the reset "changes nothing until you confirm", and the player has just said no.
- What it did: it put granite at (11, 3), cut the channel back to RRRRUU, and saved that. After a reload, Undo can't bring the channel back.
- A double click on "Reset" there should leave the park as it began, as one step for Undo. It left granite in place of the magma at (12, 3), and one Undo gave the reset park, not the player's.
- The square depends on the window: "Cancel" put granite at (12, 4) at 1280 by 900, and at (14, 5) at 1366 by 768. "Back to the park", in "How to play", did the same at 1920 by 1080. Double taps at 390 by 844 put no rock down.

**2. After an interrupted touch, the flow slider goes on showing a flow that the park doesn't have.**

- Input: on a touch screen at 390 by 844, open Your Park and drag the flow from 10 to 3. Have the touch canceled instead of lifted, as a phone does when a call or a system gesture takes over. I sent Chromium a `touchCancel`.
- Right answer: the slider and the park agree, on either 10 or 3.
- What it did: the slider said "3 barrels a minute", while the park ran and was saved at 10. It still said so after I dug Pip LLLUUUUUU and skipped to closing time, when the ledger had 7,200 barrels entered, and not 2,160.

### For the owner to decide

- **A spoiled plan goes without a word, and Undo doesn't bring it back.** This is README.md's open question, and it's easy to run into: about one in five of my random changes dropped the plan. In the ticket's case 1, "Add a turn" and then Undo loses it, and so do granite at (3, 2) and then Undo. That plan lasts only at flows of 4, 5, 10 and 16 to 20, so going from 10 to 5 keeps it in one drag and loses it by the arrow keys. The ticket asks for a plan to stay, and makes no exception.
- **A partly damaged save loses that part with no notice.** With the name "design" misspelled, Your Park's rocks and flow went back to how they began, and with "won" misspelled, the gold star went. A save that's cut short by five characters loses everything, though that does get the notice. In each case the old text stays in the browser's storage, but the page has no way to get it back.
- **"Add a turn" moves from under the pointer.** At 1280 by 900, the first click makes the promise wrap, and the button drops 23 pixels, so more clicks at the same spot do nothing. At 390 by 844, four taps at one spot add three turns and then remove one.

## 2027-01-08, second review, at 00a40d7

Three bugs: two in how the page scrolls, and one in the wait for the ranger. The code is the same as in the review above, so its two bugs still stand.

### What I tried

All of it was on the built page in Chromium. Touch was emulated, and no real phone was used. Squares are as above.

- Windows from 320 by 568 to 1920 by 950, with tablets and phones held sideways. Digging with the page scrolled down. Dark mode and forced colors.
- The ranger's worker missing, replaced by an HTML page, cut off and stalled.
- The ranger in 1,425 pairs of a flow and a promise, among Your Park's first rocks, for which a separate model had found winning channels.
- The largest parks: a channel of 83 squares, two of 45, and magma on every free square. The ranger took under a second with the long channels.
- Tracing the chalk by keyboard in each of the seven parks. Shortcuts with Caps Lock, with a Russian layout, from the time slider, and after the focused button is disabled.
- A failed save together with a second tab. 180 changes of park, with a question in each.

### Bugs

**1. With the page scrolled to the bottom, the ground jumps during a drag, and the wrong channel is dug.**

- Input: in a window of 1280 by 720 with nothing saved, scroll Opening Day to the bottom, where the ledger is. Drag slowly from (10, 4) through (11, 4), (11, 3) and (11, 2) to (10, 2), aiming at where those squares were when you pressed.
- Right answer: Old Thunder is RRURURUULURU, as it is when the page isn't scrolled. README.md says that this is how to make a detour.
- What it did: the ground jumped up and down by 24 pixels nine times. Old Thunder was saved as RRURURUUUL, which no longer reaches its vent. Undo brings the old channel back.
- In Your Park it jumps by 70 pixels, nearly two squares. With only Pip dug, as LLLUUUUUU, a drag from (4, 4) through (3, 4) and (3, 2) to (4, 2) gave LLLUULUUUUR, and not LLLUULUURUU.
- All 15 detours that I tried this way went wrong, at 1280 by 720, at 1366 by 650, and on a touch screen of 820 by 1180, where it jumps by 91 pixels. Each was in a park with one finished channel. With two, it moved only when "These channels will do" was showing, and by 20 pixels at most.

**2. On a phone held sideways, the player gets stuck on the cutaway, and trying to scroll cuts a channel.**

- Input: on a touch screen of 844 by 390 with nothing saved, flick upward from the sign, by 200 pixels in a quarter of a second. The cutaway now fills the screen, with the spring below the bottom edge. Swipe to go on down.
- Right answer: the player can get to the spring, the buttons, the verdict and the chart. README.md says that a shorter screen "can take a little scrolling".
- What it did: none of 26 swipes, up or down, moved the page, even in the 8-pixel margins. A swipe up from (10, 3) cut Old Thunder off from its vent, as RRURUUUUU, and saved that, with Undo out of reach. It's the same at 667 by 375.
- A reload comes back to the same place. The ways out that I found are to turn the phone upright, or to swipe on the message that says "Drag from the spring" while it shows.

**3. If the connection stalls, the ranger goes on thinking and doesn't answer.**

- Input: load the page, and then have the server take the next request and not reply, as on a weak mobile connection. Press H in Opening Day. The worker's script isn't fetched until this first question.
- Right answer: an answer "within ten seconds", as README.md says. It also says that the page thinks for itself if the worker can't be loaded.
- What it did: it still said "The ranger is thinking…" after 60 seconds, and answered only once I closed the connection. Asking again didn't help within 15 seconds. When the request fails outright, the answer comes in under 0.2 seconds.

### For the owner to decide

- **After a failed save, one save in another tab stops this tab from saving, even once there's room.** I filled the storage, dug a channel in Your Park, freed the storage, and dug in Taking Turns in a second tab. Nothing that I then did in the first tab was saved, in Your Park or in Three Cheers, and a reload lost it all. Without the second tab, the next change saves everything. The notice stays and the browser asks before the reload, but nothing tells the player that further work won't be saved either.
- **The ranger misses some plans among Your Park's first rocks.** README.md names this gap. It was 15 of the 1,425, or three puzzles if it doesn't matter where a round starts. At a flow of 3, "Pip, then Old Thunder 3 times" gets "I couldn’t find a way. Try other rocks, another flow or another promise." Yet Pip LLLUULUURUU and Old Thunder RRRUURRRUULULLU keep it.
- **Tracing a channel fast changes it.** README.md names this too. Tracing Opening Day's winning LLUUULLUUU, with the pointer seen only at the spring, (5, 6), (5, 4), (4, 3), (3, 2) and (3, 0), saved LLUULULUUU, though each of those squares is on the channel.
- **The verdict's advice can be impossible to follow.** In Your Park at a flow of 1, with Pip and Old Thunder taking turns in a promise of six, LLLUUUUUU and RRRUUUUUU get "Shorter channels would fill sooner." No channel there can be shorter.
- **With forced colors, as in Windows' high contrast, the promise's beads and the water and heat bars vanish.** Your Park's beads are then blank buttons. The words and figures still show.
