# Plumbing for Two Geysers

A park ranger has promised that Pip, the small geyser, will erupt twice for each blast of Old Thunder. Dig the channels that make it true. There are seven parks, each with a promise to keep, and an eighth in which you choose the rocks, the spring's flow and the promise.

It's a web page, written in Stet, whose pages are experimental. It has only been tried in Chromium.

    stet run --watch    # serves it, and needs Node 22.15 or later
    stet test           # the page's tests need Chromium, and --scripts needs Python too
    stet prove

## How to play

- **Drag from the spring to a geyser** to dig a channel, and backward to fill it in. For a detour, drag away from the middle of a channel and rejoin it nearer the geyser. The arrow keys and Space dig too, and "How to play" lists the shortcuts. A finished channel changes only if you press on it, or set off from the spring straight along its first square or its chalk. There's room for two channels, so a third takes the place of the shorter one that leads nowhere.
- **A quick drag digs the direct way** between the squares where the pointer was seen, and doesn't cling to the old course. So tracing a channel fast can cut a corner, and a detour that's let go beyond the old course doesn't rejoin it.
- **The ground stays where it is** from a press until it's let go, and while the keyboard's spade is down, unless you scroll or resize the window.
- **On a touch screen,** a finger on the cutaway digs, so swipe somewhere else to scroll. Either way up, the spring and both vents fit on the screen together, and there's always a place 44 pixels each way to swipe. Sideways, that's on each side of the cutaway.
- **Scrolling never changes the park.** A swipe that starts on the flow's slider leaves the flow alone, as does any touch there that's interrupted. If the page is scrolled during a drag, nothing is dug until the pointer moves.
- **A double click or tap that closes a dialog or a toast** does just what one click does. For half a second, another press at that spot is ignored.
- **Watch the day,** which starts again after each change. You can pause it, hurry it, or slide to any minute.
- **Read the strip chart.** It has each geyser's water and heat, and under those the order that the visitors saw, above the order that they were promised. On a phone, the ranger's verdict comes before the chart, and in Your Park before the buttons too, so that it's seen together with the cutaway.
- **Ask the ranger,** or press H, when you're stuck. A plan comes in words first. "Show me" chalks it on the cutaway, and "Dig it for me" then digs it.
- **Trace the chalk** as you would dig. If a geyser's chalk leaves the spring by open ground, setting off straight along it takes hold of that geyser's finished channel, as a detour that can rejoin it anywhere. Letting go back on the spring fills it in, as it does any channel that's held.
- **Start over** puts the channels back as the park began, which in Your Park fills them all in. It never changes the rocks, the flow or the promise, and doesn't ask.
- **Reset the park,** in Your Park alone, also puts back the rocks, flow and promise that it began with. It asks first, and changes nothing until you confirm. Each of these two is one step for Undo, costs no star, and is disabled when it would change nothing.

Your channels, your stars and which plans have been chalked are saved in the browser, each stroke as it ends. The browser asks before you leave in the middle of one, or after a save has failed. Undo goes back to when you opened the park, or to when another tab last changed it.

If part of what's saved can't be read, only that part is lost, and your own park's flow or promise goes back to what it began with. If none of it can be read, whether or not it's JSON, a fresh game starts and a notice says so. The notice stays until you dismiss it or the fresh game is first saved. That save keeps the old text in the browser's storage as "notebook.unread", and until then a reload shows the notice again.

## The rules

- Each square of a channel holds 10 barrels. The spring's flow is split between the channels, with an odd barrel going to Old Thunder. What one has no room for goes to the other, and the rest overflows.
- A square has three embers if the nearest magma is beside it, two if that's at its corner, and one if it's up to a knight's move away. Once it's flooded, each ember gives enough heat each minute to warm 20 barrels by one degree. Water comes in at 20 °C.
- A channel that's full and at 100 °C erupts in the next minute, and is emptied. In a tie Pip goes first, and Old Thunder a minute later.
- The geyser that erupted then takes the whole spring, until it's full or its neighbor erupts. It never takes water that's already in its neighbor's channel.
- The day runs from 6:00 to 18:00, and the first three hours are a warm-up. The eruptions from 9:00 to 18:00 inclusive have to follow the promised round, starting from any point in it, for at least three rounds' worth.
- A park gets its star when a kept promise reaches 18:00. It's silver, "solved with help", if the channels are those of any plan that has ever been chalked in that park, and otherwise gold. Gold replaces silver, and is never lost. Stars from before there was silver are gold.
- The cutaway invites digging only to a geyser that's in the promise.
- No rock is on the spring, on a vent or on another rock. One that was saved on the spring or a vent is left out, and magma that was saved on granite takes its place.

## Asking the ranger

Asking does nothing during a stroke, and doesn't pause or restart the day. The same park and channels always get the same answer, within ten seconds, whatever the connection does once the page has loaded. It's the first of these that fits:

1. The channels will do as they are.
2. A detour, which replaces one stretch of one finished channel by six squares at most, and leaves the other channel alone. If any wins, the ranger offers one with the fewest squares.
3. A larger plan, which keeps a finished channel if the ranger finds one that does. If either could be kept, Pip's is. The ranger's seven parks always get a plan.
4. In Your Park, that rock walls a promised geyser off, or else that the ranger couldn't find a way. The second doesn't mean that there is none. A geyser that can be reached only through the other's vent is walled off. If both are walled off, the first that's promised of Pip and Old Thunder is named.

These always hold:

- Any plan on offer can be dug, and keeps the promise of the park as it now is.
- Of all this, only "Dig it for me" changes a channel. It makes both channels exactly the plan's, as one step for Undo, and never changes the rocks, the flow or the promise.
- A plan's barrels and embers are those that its channels show once they're dug.

A plan gives the figures of each channel that it changed when it was asked for. It stays while you dig, undo or start over, and goes when the channels match it.

A plan also stays when the rocks, flow or promise change, whether by hand, by Undo or Redo, by a reset or in another tab. It's the same plan at the same step, and the ranger doesn't think again. Its words stay too, except that its embers follow the magma. But it goes if a rock is put on one of its channels, or if it would no longer keep the promise.

An answer without a plan, or one that's still being thought about, goes when a channel, the rocks, the flow or the promise change. Every answer goes when it's dismissed or asked for again, on a reload, and when another park is opened. Undo doesn't bring back one that has gone.

- A route that leads nowhere holds no water, so it's ignored in deciding whether the channels match a plan, and whether a star is silver. A detour keeps out of it, and a larger plan replaces it. A rock that's put on it cuts it short in a detour's plan too, and the plan stays.
- A larger plan digs no new channel to a geyser that the promise leaves out. If it takes one away, it says "Old Thunder’s would be filled in.", after "Keep Pip’s channel." or "Try a new plan.", and the chalk crosses it out.
- In Your Park, a plan that was chalked still earns silver after the rocks, flow or promise have changed.
- On a phone, the answer takes the place of the park's tip.

## What's proved

These hold for any ground, channels, flow and promise.

The proofs are about the rules, in site/src/rules. Which values the page hands to the rules, and how it shows their answers, are only tested. The three lines marked "(page)" are about the page's own code, and assume that it runs as Stet's experimental model says.

The proofs don't rule out a panic, except in the ranger's report on the day and in writing a channel out for saving. Elsewhere, any index or sum that isn't proved safe is checked at run time.

**The day** (basin, channel, day and trial, in site/src/rules)

- It starts dry, with the park's own flow. Each geyser has the channel that ends at its vent, with each square's embers as the rules give them.
- Every minute follows from the one before by the rules above: the split and its odd barrel, the heat, the tie and the theft. Those rules allow just one next minute.
- The water that has entered is the flow times the minutes since dawn, and equals what's stored, erupted and overflowed, in whole barrels. No channel holds less than nothing or more than its length allows.
- Water leaves a channel only by erupting. None overflows in a minute that leaves a channel short, unless that channel has just erupted.
- A geyser fires only if its channel was full and at 100 °C the minute before, and all of its water is then counted as erupted. One that's ready fires in the next minute, or in the one after if it lost a tie.
- A geyser steals the refill only after it erupts. Its neighbor's refill counts as stolen just when that neighbor has room and is about to get nothing.

**The verdict** (promise, trial and report)

- The park's promise is judged kept exactly when the day's eruptions from 9:00 on follow the round and there are enough of them. So it's never kept if a promised geyser stays quiet.
- The chart's "Seen" row is given those same eruptions, in order and with their own times, and its "Promised" row is given the round, repeated. The two are equal just when the promise is kept, and first differ at the eruption that's blamed.
- The eruption that's blamed is the first that breaks the order, wherever in the round you start counting. It's never blamed before it has happened. The ranger gives its minute and its geyser, and names the other as the one that was due. Writing that minute as a time of day is only tested.
- The ranger is pleased, and says "Promise kept!", just when it's 18:00 and the promise was kept.

**Digging** (ground, plan and stroke)

- Every channel runs unbroken from the spring, stops at any vent, and avoids rock, itself and the other channel, whatever was dragged or saved. A square is refused only if it would break that rule.
- A stroke changes one channel at most, and a finished one only if you pressed on it, or set off from the spring straight along it or along its chalk. A drag from the spring takes no other channel, except the shortest unfinished one if there's no room for a new one. Pressing on a channel and letting go changes nothing.
- Setting off from the spring straight onto open ground that begins a geyser's chalk always takes hold of that geyser's finished channel, with all of its old course to rejoin. That a stroke is told of just the plan that's chalked is only tested.
- The spade follows the pointer to the next square, or back along its channel. However far the pointer jumps, nothing behind the spade is filled in unless it lands on that channel or the spring. A detour that rejoins the old course keeps as much of it as can still be dug.
- No square is two things at once. A new rock cuts short the channel that it's put on, just before that square, and leaves the other alone.

**Asking the ranger** (answer, detour, rehearsal and walls, and hints and game in site/src/state)

- When asked, the ranger finds that the channels will do just when they keep the promise. That this answer goes once they or the park change is only tested.
- A geyser is found to be walled off only if it's promised, and no channel that could be dug reaches it.
- Any plan on offer obeys the rules of digging, and keeps the promise of the park as it now is. That's checked on every call, by running the plan's whole day, both when it's found and after each change.
- A plan outlasts a change if all of it can still be dug, it still wins, and the channels don't already match it. It then has the same channels and the same first sentence.
- Any detour that the search finds leaves the other route as it is. That the ranger offers that detour is only tested.
- The searches judge a pair of channels by a quicker run of the day, which comes to the same verdict as the full one. Which channels they try is only tested.
- "Dig it for me" hands over the park's present rocks, flow and promise to be saved. (page)
- Asking, thinking, "Show me" and dismissing never call the function that saves a change to the channels, rocks, flow or promise. (page)

Putting an answer into words is only tested. A sentence about a channel is proved to count its barrels and embers correctly, but not to be about the plan's channel among the present rocks. So the rule that a plan's figures are those that its channels show once they're dug rests on tests.

**Starting over** (parks, and site/src/app.stet)

- Starting over never changes a park's rocks, flow or promise. In every park but Opening Day, it leaves nothing dug.
- "Reset the park" saves no change unless the player has said yes to its question. (page)

**Saving** (steps and notebook)

- Channels are saved as steps from the spring, such as LLUU. On the same ground, those read back as the same channels.
- Nothing that's saved can move a spring or a vent, or change the rocks, flow or promise of a ranger's park.
- Saving a park keeps its channels, and in Your Park the rocks, flow and promise too. Opening it gives them back. The trip through JSON and the browser's storage in between is only tested.
- Saving a park costs no star, no chalked plan, and nothing of another park's. Saving a chalked plan adds just that plan.
- Saving a win changes just that park's star. It's silver if those channels were chalked there and the park has no gold star, and otherwise gold. So none of these saves loses a gold star, or turns it silver.

## What's only tested

- Reading each park's map and promise, and that each park can be solved.
- Which squares a quick drag digs when the pointer skips some.
- Writing and reading the saved JSON, and rescuing what's left of a damaged one. Generated edits to every park are saved and read back.
- When the notice about an unreadable save shows and goes.
- That Start over brings back Opening Day's own channel, what a reset puts back, and when each button is disabled.
- That a star is given for a kept promise at 18:00, and only then, and that "Show me" records its plan.
- That a detour has six squares at most, is found if there is one, and has the fewest. It's compared with a slow model that digs every detour.
- That each of the ranger's parks gets a plan, that a wall is noticed, and that the answer doesn't depend on which channel was dug first.
- The answer's words and figures, when the page drops it, what's chalked, and which channels "Dig it for me" digs.
- That a plan keeps its step while Your Park is shaped, and outlasts a rock on a route that leads nowhere.
- Which square a press lands on. One in the sky lands on none.
- That the ground stays still under a stroke, that scrolling changes nothing, and that a double click stops at the dialog that it closes. That a scroll bar can't move the ground was checked by hand, since the tests' browser has none.
- That a touch screen of 280 pixels or more fits the spring and vents, and has room to swipe. Touch was emulated, and no real phone has been tried.
- Dragging, touch, the keyboard, undo, the workshop's controls, two tabs at once, and asking before unsaved work is left.
- What the page shows: its figures, including "pace alone" and the clock, the ranger's advice and other words, and sampled pixels of the cutaway and the chart.
- That at 390 by 844 each park's verdict is on the screen with the cutaway, which stays still, and in the ranger's parks so are the answer and its buttons. A shorter screen, or a long promise in Your Park, can take a little scrolling.

A day is also compared with a plain model on generated channels, in case the claims and the code share a mistake.

The ranger's ten seconds were measured by hand. The slowest of 900 generated parks took about 1.4 seconds in Chromium on a desktop machine, and no phone has been timed. The search for a larger plan stops after a fixed number of steps, so that its answer is the same everywhere, and can miss one: it missed 5 of the 335 generated parks that it or a far longer search could solve. It runs in a worker. If that hasn't loaded two seconds after a question, the page stands still while the ranger thinks. test/weak_connection.py tries that with connections that stall, trickle and fail.

The sound is only tested to play without an error. Its level has been measured in Chromium, where neither geyser is silent or clips, but nobody has listened to it.

## The code

In site/src, rules/ has the rules and their claims, with no page in them. state/ has the vars, paint/ draws on the canvases, and views/ has the markup. Start with rules/basin.stet.

The page uses Stet's look, icons, tabs, dialog, toasts, tooltips, shortcuts and undo. It leaves out extra/zoomable, since a drag has to dig and not pan; extra/data_table, since the ledger is one equation; and extra/sortable, since one press turns a bead of the promise into the other geyser.
