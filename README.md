# Plumbing for Two Geysers

A park ranger has promised that Pip, the small geyser, will erupt twice for each blast of Old Thunder. Dig the channels that make it true. There are seven parks, each with a promise to keep, and an eighth in which you choose the rocks, the spring's flow and the promise.

It's a web page, written in Stet, whose pages are experimental. It has only been tried in Chromium.

    stet run --watch    # serves it, and needs Node 22.15 or later
    stet test           # the page's tests need Chromium
    stet prove

## How to play

- **Drag from the spring to a geyser** to dig a channel, and backward to fill it in. For a detour, drag away from the middle of a channel and rejoin it nearer the geyser. The arrow keys and Space dig too.
- **Watch the day,** which starts again after each change. You can pause it, hurry it, or slide to any minute.
- **Read the strip chart.** It has each geyser's water and heat, and under those the order that the visitors saw, above the order that they were promised.

Your channels and stars are saved in the browser. "How to play" lists the shortcuts.

## The rules

- Each square of a channel holds 10 barrels. The spring's flow is split between the channels, with an odd barrel going to Old Thunder. What one has no room for goes to the other, and the rest overflows.
- A square has up to three embers, by its distance from the nearest magma. Once it's flooded, each ember gives enough heat each minute to warm 20 barrels by one degree. Water comes in at 20 °C.
- A channel that's full and at 100 °C erupts in the next minute, and is emptied. In a tie Pip goes first, and Old Thunder a minute later.
- The geyser that erupted then takes the whole spring, until it's full or its neighbor erupts. It never takes water that's already in its neighbor's channel.
- The day runs from 6:00 to 18:00, and the first three hours are a warm-up. The eruptions from 9:00 to 18:00 inclusive have to follow the promised round, starting from any point in it, for at least three rounds' worth.

## What's proved

For any channels and any flow:

- The water that has entered equals what's stored, erupted and overflowed, in whole barrels, and grows by the spring's flow each minute. No channel holds less than nothing or more than its length allows.
- Water leaves a channel only by erupting. None overflows in a minute that leaves a channel short, unless that channel has just erupted.
- A geyser fires only if its channel was full and at 100 °C the minute before, and one does fire whenever that's so. All of its water is then counted as erupted.
- While it refills, its neighbor gets only what it has no room for.
- A promise is judged kept exactly when the day's eruptions from 9:00 on follow the round and there are enough of them. So it's never kept if a promised geyser stays quiet. The eruption that's blamed is the first that fits no way of counting.
- Every channel runs unbroken from the spring, stops at any vent, and avoids rock, itself and the other channel, whatever was dragged or saved.

## What's only tested

- Working out the embers from the map, and giving each geyser the right channel.
- That a day is those minutes in a row, with the right heat and the even split. It's compared with a plain model on generated channels.
- That each park can be solved.
- Dragging, touch, the keyboard, undo, saving, and two tabs at once.
- What the page shows: its figures, the ranger's words, the stars, and sampled pixels of the cutaway and the chart.

The sound is only tested to play without an error. Nobody has listened to it.

## The code

In site/src, rules/ has the rules and their claims, with no page in them. state/ has the vars, paint/ draws on the canvases, and views/ has the markup. Start with rules/basin.stet.

The page uses Stet's look, icons, tabs, dialog, toasts, tooltips, shortcuts and undo. It leaves out extra/zoomable, since a drag has to dig and not pan; extra/data_table, since the ledger is one equation; and extra/sortable, since one press turns a bead of the promise into the other geyser.
