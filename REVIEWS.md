# Reviews

## 2027-01-08, at 30bd0de

Two small bugs, both in Your Park's controls. I found none in the water, the verdict, the ranger's plans or saving.

### What I tried

All of it was on the built page in Chromium, with a mouse, a keyboard and an emulated touch screen. Squares are (column, row), from (0, 0) at the top left.

- 234 generated parks, compared with a separate model written from README.md's rules. I asked the ranger in each, and reshaped the park under any plan, by 575 rocks, flows, promises, Undos and Redos in all. The model agreed on whether each plan stayed, its figures, what was dug, the verdict, the ledger and the star.
- The ranger's plan in each of the seven parks, through to its silver star and a reload.
- H pressed ten times and held down in slow parks. The longest wait was about 3 seconds.
- Double clicks and double taps, held Enter, shortcuts behind a dialog, and a drag let go off the canvas.
- Two tabs, with one of them frozen or brought back by the Back button. Full storage that's then freed. Nine damaged saves.

### Bugs

**1. A double click on "Cancel" or "Reset" also puts a rock on the ground behind the dialog.**

- Input: in a window of 1920 by 1080 with nothing saved, open Your Park and dig Old Thunder RRRRUUUULUU. Pick Granite, press "Reset the park", and double-click the middle of "Cancel", with the clicks about 120 ms apart.
- Right answer: nothing changes. README.md says that the reset "changes nothing until you confirm", and the player has just said no.
- What it did: it put granite at (11, 3), cut the channel back to RRRRUU, and saved that. After a reload, Undo can't bring the channel back.
- A double click on "Reset" there should leave the park as it began, as one step for Undo. It left granite in place of the magma at (12, 3), and one Undo gave the reset park, not the player's.
- The square depends on the window: "Cancel" put granite at (12, 4) at 1280 by 900, and at (14, 5) at 1366 by 768. "Back to the park", in "How to play", did the same at 1920 by 1080. Double taps at 390 by 844 put no rock down.

**2. After an interrupted touch, the flow slider goes on showing a flow that the park doesn't have.**

- Input: on a touch screen at 390 by 844, open Your Park and drag the flow from 10 to 3. Have the touch canceled instead of lifted, as a phone does when a call or a system gesture takes over. I sent Chromium a `touchCancel`.
- Right answer: the slider and the park agree, on either 10 or 3.
- What it did: the slider said "3 barrels a minute", while the park ran and was saved at 10. It still said so after I dug Pip LLLUUUUUU and skipped to closing time, when the ledger had 7,200 barrels entered, and not 2,160.

### For the owner to decide

- **A spoiled plan goes without a word, and Undo doesn't bring it back.** This is README.md's open question, and it's easy to run into: about one in five of my random changes dropped the plan. In the ticket's case 1, "Add a turn" and then Undo loses it, and so do granite at (3, 2) and then Undo. That plan lasts only at flows of 4, 5, 10 and 16 to 20, so going from 10 to 5 keeps it in one drag and loses it by the arrow keys. The ticket asks for a plan to stay, and makes no exception.
- **A partly damaged save loses that part with no notice.** With the name "design" misspelled, Your Park's rocks and flow went back to how they began, and with "won" misspelled, the gold star went. A save that's cut short by five characters loses everything, though that does get the notice. In each case the old text stays in the browser's storage, but the page has no way to get it back.
- **"Add a turn" moves from under the pointer.** At 1280 by 900, the first click makes the promise wrap, and the button drops 23 pixels, so more clicks at the same spot do nothing. At 390 by 844, four taps at one spot add three turns and then remove one.
