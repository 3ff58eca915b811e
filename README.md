# Plumbing for Two Geysers

This is a puzzle game that runs in a web page. A park ranger has promised the visitors that two geysers will erupt in a certain order, such as twice for Pip, the small one, and then once for Old Thunder. You make that true by digging a channel from the spring to each geyser. A longer channel holds more water, and one that passes near magma boils sooner.

There are seven parks, each with a promise to keep. In an eighth, called Your Park, you choose the rocks, the spring's flow and the promise.

## Run it

The game is written in Stet. Run the first of these commands, and open http://127.0.0.1:8080.

    stet run --watch    # serves the game, and needs Node 22.15 or later
    stet test           # needs Chromium, and with --scripts needs Python too
    stet prove          # proves the claims

## Win the first park

The game begins in Opening Day, where the promise is "Pip twice, then Old Thunder". Old Thunder has its channel already. Its card says that, left alone, it would erupt every 139 minutes, so Pip needs about half of that.

    . . . P . . . . . . . T . . .      S  the spring
    . . . p . . . . . . t t . . .      P  Pip's vent
    . * . p . . . . . . t . . . .      T  Old Thunder's vent
    . * * p p p . . . . t . . . .      *  magma
    . . * . . p . . . . t . * * .      t  Old Thunder's channel
    . . . . . p . . . t t . * . .      p  the channel that you dig in step 3
    . . . . . p p S t t . . . . .

1. Drag from the spring four squares left, and then six up to Pip. Pip's card says 100 barrels, 12 embers and 40 min. That's too quick, because the channel passes so much magma.
2. Press Undo.
3. Drag from the spring two squares left, three up, two left and three up. The card now says 100 barrels, 7 embers and 65 min.
4. Watch the day, or press "Skip to closing time". The ranger says "All 12 eruptions came in order.", and the park gets a gold star.

The ledger accounts for the day's water: 7,200 barrels entered, of which 200 are stored, 1,500 erupted and 5,500 overflowed. The star is yours to keep, even if you now undo the channel.

## The rules

### How a geyser works

- **A channel holds water.** Each of its squares holds 10 barrels. The spring's flow is split between the two channels, and an odd barrel goes to Old Thunder. What one channel has no room for goes to the other, and the rest overflows.
- **Embers heat the water,** which comes in at 20 °C. A square has three embers if the nearest magma is beside it, two if that's at its corner, and one if it's up to a knight's move away. Once a square is flooded, each of its embers gives enough heat each minute to warm 20 barrels by one degree.
- **A channel that's full and at 100 °C erupts** in the next minute, and is emptied. In a tie Pip goes first, and Old Thunder goes a minute later.
- **The geyser that erupted steals the refill.** It takes the whole spring until it's full or its neighbor erupts. It never takes water that's already in its neighbor's channel.

### How a park is won

The day runs from 6:00 to 18:00, and starts again after each change that you make. You can pause it, hurry it, or slide to any minute.

The first three hours are a warm-up. The eruptions from 9:00 to 18:00 inclusive have to follow the promised round, starting from any turn in it, for at least three rounds' worth. The strip chart shows each geyser's water and heat, and under those it sets the order that the visitors saw above the order that they were promised.

A park gets its star when a kept promise reaches 18:00. The star is gold, unless the channels are those of a plan that the ranger has ever chalked in that park. Then it's silver, for "solved with help". Gold replaces silver, and is never lost.

### Digging

Drag from the spring to dig a route, and drag backward to fill it in. A route that reaches a vent is finished, and is that geyser's channel. For a detour, drag away from the middle of a channel, and rejoin it nearer the geyser. The arrow keys and Space dig too, and "How to play" lists the shortcuts.

A route runs unbroken, stops at any vent, and can't cross rock, itself or the other route. There's room for two, so a third takes the place of the shorter one that leads nowhere. A stroke changes a finished channel only if you press on it, or set off from the spring straight along its first square or its chalk.

"Start over" puts the channels back as the park began, which in Your Park fills them all in. It doesn't ask first, and never changes the rocks, the flow or the promise. Only Your Park has "Reset the park", which puts those back too, and changes nothing until you confirm it. Each of these buttons is one step for Undo, costs no star, and is disabled when it would change nothing.

### Asking the ranger

If you're stuck, press "Ask the ranger" or H. The answer is the first of these that fits:

1. The channels will do as they are.
2. Try a detour, which replaces one stretch of one finished channel by six squares at most, and leaves the other channel alone. If any detour wins, you get one with the fewest squares.
3. Try a larger plan. It keeps a finished channel if the ranger finds a plan that does, and keeps Pip's if either would do.
4. Rock walls a promised geyser off from the spring.
5. The ranger couldn't find a way.

Only Your Park can get the last two. A detour and a larger plan are both plans, and any plan can be dug and keeps the promise of the park as it now is.

A plan comes in words first. They give the barrels and embers of each channel that it changed when you asked, just as the card will show them once it's dug. "Show me" chalks the plan on the ground, where you can trace it, or press "Dig it for me". That's the only help that changes a channel. It makes both channels exactly the plan's, as one step for Undo, and never changes the rocks, the flow or the promise.

## The fine print

### The ranger's answers

- The same park and channels always get the same answer. Once the page has loaded, it comes within ten seconds, whatever the connection does.
- Asking does nothing during a stroke, and doesn't pause or restart the day.
- A larger plan digs no new channel to a geyser that the promise leaves out. If it takes one away, the chalk crosses that out, and the ranger says, for example, "Old Thunder’s would be filled in." after "Keep Pip’s channel." or "Try a new plan."
- A geyser that can be reached only through the other's vent is walled off. If both are promised and walled off, the ranger names Pip.

### How long an answer lasts

- Every answer goes when you dismiss it, ask again, reload or open another park. Undo doesn't bring back one that has gone.
- An answer without a plan, or one that's still being thought about, also goes when a channel, the rocks, the flow or the promise change.
- A plan stays through such changes, whether they're made by hand, by Undo or Redo, by starting over, by a reset or in another tab. But it goes when the channels match it, when a rock is put on one of its channels, or when it would no longer keep the promise.
- A plan that stays is the same plan at the same step, since the ranger doesn't think again. Its words stay too, except that its embers follow the magma.

### Routes, rocks and stars

- A route that leads nowhere holds no water, so it's ignored in deciding whether the channels match a plan, and whether a star is silver. A larger plan replaces it, and a detour keeps out of it. A rock that's put on it cuts it short in the detour's plan too, and that plan stays.
- If a geyser's chalk leaves the spring by open ground, setting off straight along it takes hold of that geyser's finished channel, as a detour that can rejoin it anywhere. As with any channel that's held, letting go back on the spring fills it in.
- A quick drag digs the direct way between the squares where the pointer was seen, and doesn't cling to the old course.
- The cutaway invites digging only to a geyser that's in the promise. A press in the sky lands on no square.
- No rock can be on the spring, on a vent or on another rock. A new rock cuts short the route that it's put on, just before that square, and leaves the other alone.
- In Your Park, a plan that was chalked still earns silver after the rocks, flow or promise have changed.

### Saving

- Your channels, your stars and which plans have been chalked are saved in the browser. Each stroke is saved as it ends, and the browser asks before you leave in the middle of one, or after a save has failed.
- Undo goes back as far as when you opened the park, or when another tab last changed it.
- Stars that were saved before there was silver are gold.
- If part of a save can't be read, only that part is lost, and a lost flow or promise goes back to what Your Park began with. A rock that was saved on the spring or a vent is left out, and magma that was saved on granite takes its place.
- If none of a save can be read, whether or not it's JSON, a fresh game starts and a notice says so. You can dismiss the notice, but a reload shows it again until the fresh game is first saved. That save ends the notice, and keeps the old text in the browser's storage as "notebook.unread".

### Scrolling, phones and double clicks

- The ground stays where it is from a press until it's let go, and while the keyboard's spade is down, unless you scroll or resize the window.
- Scrolling never changes the park. If the page is scrolled during a drag, nothing is dug until the pointer moves. A swipe that starts on the flow's slider leaves the flow alone, as does any touch there that's interrupted.
- On a touch screen, a finger on the cutaway digs, so swipe somewhere else to scroll. There's always a place 44 pixels each way to swipe, which is on each side of the cutaway if the screen is held sideways. Either way up, the spring and both vents fit on the screen together.
- On a phone, the verdict comes before the chart, and in Your Park before the buttons too, so that it's seen with the cutaway. The ranger's answer takes the place of the park's tip.
- A double click or tap that closes a dialog or a toast does just what one click does. For half a second, another press at that spot is ignored.

## What's proved

These hold for any ground, channels, flow and promise. The proofs are about site/src/rules, except for three lines marked "(page)", which assume that the page runs as Stet's experimental model says. They rule out a panic only in the ranger's report on the day, and in writing a route out for saving. Any other index or sum that isn't proved safe is checked at run time.

### The day and its verdict

- The day starts dry, with the park's own flow, channels and embers. Every minute then follows by "How a geyser works", which allows just one next minute.
- The water that has entered is the flow times the minutes since dawn, and equals what's stored, erupted and overflowed, in whole barrels. No channel holds less than nothing, or more than its length allows.
- Water leaves a channel only by erupting, and none overflows in a minute that leaves a channel short, unless that one has just erupted. A refill counts as stolen just when the thief's neighbor has room and is about to get nothing.
- A geyser fires only if it was full and at 100 °C the minute before, and one that's ready is never passed over.
- The promise is judged exactly by "How a park is won", so it's never kept if a promised geyser stays quiet. The ranger says "Promise kept!" just when it's 18:00 and the promise was kept.
- The chart is given the eruptions that are judged, with their own times, and the repeated round. The two are equal just when the promise is kept, and first differ at the eruption that's blamed.
- That's the first eruption that breaks the order, wherever in the round you start counting, and it's never blamed before it has happened. The ranger gives its minute and its geyser, and names the other as due.

### Routes and strokes

- No route has a gap, runs past a vent, or crosses rock or a route, whatever was dragged or saved. A square is refused only if it would break that rule.
- No square is two things at once, and a new rock cuts short just the route that it's put on.
- A stroke changes one route at most, and takes hold of a finished channel or replaces a route only as "Digging" says. Pressing on a route and letting go changes nothing.
- Setting off straight along a route always takes hold of it, with all of its old course to rejoin. So does setting off straight along a finished channel's chalk, where that begins on open ground.
- The spade follows the pointer to the next square, or back along its route. Nothing behind it is filled in unless the pointer lands on that route or the spring. A detour that rejoins the old course keeps as much of it as can still be dug.
- Starting over never changes the rocks, flow or promise. In every park but Opening Day, it leaves nothing dug.
- "Reset the park" saves no change unless the player has said yes. (page)

### The ranger's help

- When asked, the ranger finds that the channels will do just when they keep the promise. A geyser is called walled off only if it's promised, and no channel could reach it.
- Any plan can be dug and keeps the present promise. That's checked on every call, by running the plan's whole day when it's found and after each change.
- A plan outlasts a change if all of it can still be dug, it still wins, and the channels don't match it. It keeps its channels and its first sentence.
- The searches' quicker run of the day comes to the same verdict as the full one. Any detour that they find leaves the other route as it is.
- A sentence about a channel counts its barrels and embers correctly.
- "Dig it for me" hands over the present rocks, flow and promise to be saved. (page)
- Asking, thinking, "Show me" and dismissing never call the function that saves a change to the channels, rocks, flow or promise. (page)

### Saved games

- Routes are saved as steps from the spring, such as LLUU, and read back the same on the same ground. Opening a park gives back the routes that were recorded, and in Your Park the rocks, flow and promise.
- Nothing that's saved can move a spring or a vent, or change the rocks, flow or promise of the first seven parks.
- Saving a park costs no star, no chalked plan, and nothing of another park's. Saving a chalked plan adds just that plan.
- Saving a win changes just that park's star, to the kind that the rules give. None of these saves loses a gold star, or turns it silver.

## What's only tested

Every other rule is only tested, and so are the values that the page hands to the rules and all that it shows. In particular:

- **The parks.** Tests check their maps and promises, that each can be solved, that the first seven get a plan whatever is dug, and what Start over and a reset put back.
- **The searches.** Tests cover which channels they try and which plan is offered, that a wall is noticed, and that the answer doesn't depend on which channel was dug first. The search for a detour is compared with a slow model that digs every detour.
- **The answers.** Tests cover their words, that a plan's figures are those of its own channels, what's chalked and dug, and when an answer goes.
- **The ranger's ten seconds.** These were measured by hand, and the slowest of 900 generated parks took about 1.4 seconds on a desktop machine. If the search's worker hasn't loaded two seconds after a question, the page stands still and thinks for itself. test/weak_connection.py tries that with connections that stall, trickle and fail.
- **Stars and saving.** Tests cover when a star is given and chalk is recorded, the trip through JSON and the browser's storage, damaged saves, and two tabs at once.
- **The controls.** Tests drive the mouse, touch and the keyboard, including quick drags, double clicks and scrolling. That a scroll bar can't move the ground was checked by hand, since the tests' browser has none.
- **The screen.** Tests read back figures, times and words, and sample the pixels of both canvases. They try touch screens of 280 pixels or more. At 390 by 844, the verdict is on the screen with the cutaway, which stays still, and in the first seven parks so are the answer and its buttons.

A day is also compared with a plain model on generated channels, in case the claims and the code share a mistake.

## Limits

- Stet's pages are experimental, and the game has been tried only in Chromium. Touch was emulated, and no real phone has been tried or timed.
- The sound is tested only to play without an error. Its measured level is neither silent nor clipped, but nobody has listened to it.
- When the ranger can't find a way, there may still be one. The search for a larger plan stops after a fixed number of steps, so that its answer is the same everywhere. It missed 5 of the 335 generated parks that it or a far longer search could solve.
- "Shorter channels would fill sooner." can be said of the shortest channels that there are.
- Tracing a channel fast can cut a corner, and a detour that's let go beyond the old course doesn't rejoin it.
- On a phone that's shorter than 844 pixels, or with a long promise in Your Park, it can take a little scrolling to see the verdict.
- A swipe that starts on the time slider also moves the clock.
- "Add a turn" moves from under the pointer when the promise wraps.
- With forced colors, the beads and the water and heat bars vanish.
- After a failed save, a save in another tab stops this tab from saving until a reload.
- There's no notice when a partly damaged save loses that part.

## The code

The code is in site/src. There, rules/ has the rules and their claims, with no page in them, state/ has the vars, paint/ draws on the canvases, and views/ has the markup. Start with rules/basin.stet, which is one minute of the day.

A `Plan` is any two routes through one ground, and a `Setup` is a Plan with a flow and a promise. What the page calls the ranger's plan is always the `offer`, which is a Setup. Once that's drawn on the ground, its Plan is the `chalk`.

Tests sit beside the file that they test. Chalk, stars and phones each take in several files, so they have chalk.tests, stars.tests and phone.tests. What the page's tests share is in helpers.tests.

The page uses Stet's look, icons, tabs, dialog, toasts, tooltips, shortcuts and undo. It leaves out extra/zoomable, since a drag has to dig and not pan; extra/data_table, since the ledger is one equation; and extra/sortable, since one press turns a bead of the promise into the other geyser.
