# Centuries of Plowing

This is a page for students of landscape history, which shows how plowing reshapes a hill. You draw
hedges on a chalk hillside, and say how each field is plowed. Ox teams then plow the same passes
every year, and each furrow tosses a little soil to one side, and a little more downhill. Over the
centuries ridges rise, knolls wear down to the white chalk, and the crops show where the topsoil has
gone.

A **lynchet** is the step that forms at a hedge across a slope, as soil banks up above it and wears
away below. A **ghost** is what's left of a field once its hedges are gone. Its lynchets and ridges
stay under the grass, and a low sun picks them out.

## Running it

You need Stet, and a browser that has WebGPU.

    stet run     # serves the page at http://127.0.0.1:8080
    stet prove   # proves the rules, in under a minute
    stet test    # runs the tests, which need Chromium and take about half an hour

Here is a first visit.

1. Run `stet run`, and open http://127.0.0.1:8080. The page begins with a patchwork of twelve
   fields, and three years pass in each second.
2. Type 301 in "Go to year", and press Go. After a few seconds, the page pauses in October of Year
   301.
3. Read the ledger, in the panel. The highest bank is 1.97 m, the deepest cut is 2.32 m, and 25% of
   the land is chalky. The soil yields 85% of the first harvest, and none of it has been lost. The
   field's card says that Hanging Close yields only 57%.
4. Press "Bare soil" to see the white knolls. The section, under the map, cuts through two lynchets.
5. Press "Leave only ghosts". The hedges go, grass is sown and the sun sinks, so that the lynchets
   and ridges stand out in shadow. Drag the sun round its dial to see them change.
6. Press Undo to bring the fields back.

From there, draw hedges of your own, or drag across a field to turn its furrows. Throwing uphill
holds a slope back. To ask "what if?", press "Keep for comparison", go back to an earlier year,
change something, and go forward again. "Start over" has four layouts, and `?` lists the keys.

## The rules

### The map and its fields

The map is 256 by 160 cells, each 1.5 m across. Soil is counted in whole units, each a hundredth of
a millimeter deep over one cell. A field is the open ground that can be reached by steps between
cells that share a side. The woods, the water meadow and the village green are wild ground, which
plowing, planting and grubbing never change.

### Plowing

Each field has a **plan**, which is a pattern, a direction and a plow. The pattern is ridges, one
way, crosswise or pasture. Pasture isn't plowed, and giving it a direction plows it up in ridges.
Every other field is plowed once a year, 25 cm deep, a cell at a time.

**The light plow** is the one that every layout begins with. Its toss has a part that's aimed east
or west, and a part that's aimed north or south, and each lands in the next cell that way. Each
lower neighbor also gets a share, which is an eighteenth of the drop to it, up to a drop of 90 cm.
Nothing is thrown into a hedge, onto wild ground or off the map.

**The heavy plow** throws each aimed part two cells, so lynchets grow faster. If the second cell
isn't open ground, the part lands in the first, and if the first isn't, it's not thrown. The share
of a drop still goes to the next cell, and if a cell runs out of soil, a side's aimed part goes
before its share. The depth, the passes and their dates are the same as the light plow's. It's a
switch on the field's card, which stays as it's set through other patterns and directions, and in
pasture.

### Hedges and names

**The ends of a new hedge** are carried on to close a gap. Each goes to the nearest older hedge or
wild ground within 4 cells. Each then also goes to the nearest cell of its own stroke that's within
4 cells of it and at least 12 cells away along the stroke, which closes a ring. An end isn't carried
where that would make a field of fewer than 20 cells, or take ground from such a field.

**When the hedges change,** each field gets the plan that the most of its ground had, counting
together any old fields whose plans agree. The largest of those gives it its name and crop. If a
field is divided, its largest part keeps the name and the crop, and the other parts are new fields,
with other ones. No two fields share a name. A new field never gets a name that has been used that
year, or that Undo could bring back, so the history lists it as new even if it was joined a moment
before.

### The clock

**A pace** sets how fast time passes, from Furrows, where you can watch each pass, to a century in
five seconds. Choosing one changes neither the date nor the soil. The crops that are shown may
change as you slow to Furrows, to those of the year that's being plowed.

**A pause** stops the date and the soil, unless you jump or start over. Once the date moves on, any
of this year's plowing that's overdue is done, by the hedges and plans that stand then. So pasture
that's plowed up in spring gets its year's plowing at once.

**"Follow a team"** slows to Furrows. A team is at work from the start of its first pass to the end
of its last, whether or not it's drawn. While you follow at Furrows, whenever no team is at work,
the date skips to when the next one sets out, this year or next, and no farther. The skip stops at
each change that lies ahead, and goes on by the new plans. At the other paces, following never moves
the date. If no field is plowed, the button changes nothing, and a notice says why. The following
ends when the last plowed field goes down to grass, or when you jump or start over.

### The history and Undo

**The history** has every change to the hedges and plans, with its date to a millionth of a year.
That includes a flip of the plow's switch, Undo and "Leave only ghosts". Changes at the same moment
count as one, or as none if they cancel out. However you come to a date, the soil, the hedges and
the plans are what waiting from Year 1, and making those changes, would give.

**Its list** has a line for each year with a change, oldest first, which is marked as ahead until
the last of them has been made. A line names each field that ends the year with another plow than it
began with, or that tried the other and went back. A part that's divided off that year began with
the plow that the field it came from began with, whatever was joined to that. A field that Undo
brings back from an earlier year began with the plow that most of its ground had.

**Undo** takes back the last 40 changes, and never the soil. There's no Redo. Two moves of the
Direction slider that follow each other, on one field, are one change if no jump came between them,
and either the date didn't move or they were under two seconds apart. A jump counts even if it's
stopped, or goes to the same date.

### Jumps

**"Go to year"** takes a whole number from 1 to 2,000, or to the latest year that this hill has
reached, even by changes that were then dropped. It may be written 1999 or 1,999. Anything else is
refused with a reason, and changes nothing. It jumps to the start of that year, which is October, or
March for Year 1, and includes any change made at that moment. A line of the history jumps to just
after its year's last change.

**A jump** arrives paused, and keeps the view, the sun, the section line and Undo's steps. It takes
about two seconds at most to a date that this history has passed through, up to Year 2,000. It shows
its progress, and no pace is lit meanwhile. Choosing a pace, "Follow a team" or "Change from here"
stops it at the date reached, and another jump takes its place.

**Changes that lie ahead** happen again at their dates, in a jump or at any pace. While there are
any, or a jump is under way, trying to change a hedge or a plan does nothing, and a notice says why.
"Change from here" shows while there are any. It pauses, and asks whether to drop them. Agreeing
also empties Undo, while refusing, or Escape, keeps them.

### Starting over

**Start over** gives the untouched hill in Year 1, with an empty history and nothing to undo. It
asks first if you've changed any hedge or plan since this hill was begun, even one that you then
undid or dropped. The clock goes on while it asks, and refusing, or Escape, changes nothing.

**Nothing is saved between visits.** Reloading or closing the page loses the hill, with no question.

### What the page shows

**The map** can show the seasons, the bare soil, crop marks or the rise and fall. On opening, after
starting over and after "Show all", it has every cell, unstretched, and the woods around it fade
into darkness. All of the picture is on the first screen, except in a narrow window that's under 375
pixels high, or under 442 if it's no more than 380 wide. There it keeps room for the notices, and
the page scrolls to the rest.

**The section** shows a hedge wherever its line crosses one, even between two cells that only touch
at a corner.

**The yield chart** has a point for every fifth year, or fewer after Year 1,200, and one for today.

**"Keep for comparison"** keeps the ground and the ledger of the date shown, in place of any kept
before, until "Forget it". They outlast jumps, dropped changes and starting over, and are shown in
the ledger and the section. Both sets of figures are measured from Year 1, while "Rise and fall"
measures from the kept ground.

**Four notices** tell of moving ground, chalk, a bank and lasting earthworks, once for each hill.
One that a jump passes is skipped, and doesn't come later. One that's showing when you start over
stays for the rest of its seven seconds. All notices lie over the section, or over the map in a
narrow window that's too short to show the section. They cover no control, and scroll with the page.
While a dialog is open, they move up, clear of its buttons.

### The mouse, touch and keys

A drag with the Plow tool steers the first field that it comes to. With Plow or Section, a drag of
under 3 cells is too short to count. With any tool, a stroke that's broken off, as by a second
finger, changes nothing.

A touch that scrolls the page changes nothing, even if it begins on a slider. A tap on a slider's
track, or a slide along it, moves it.

To draw with the keyboard, Tab to the map. The arrows move a cross, which the view follows. Enter
begins and ends a straight line, and Escape breaks it off.

## What's proved, and what's only tested

A proof holds for any hedges, plans and soil. The three rules of SPEC.md come first.

1. **No soil is lost.** It's proved that not a unit of topsoil or of subsoil is lost or made, and
   that each field keeps its own total of both while it's plowed.
2. **Each cell is turned exactly once a year.** It's proved that every cell of every plowed field
   falls due once a year, and that no other cell does. None is turned early, or twice in a year,
   even if the hedges or plans change partway through. A year can't end until every cell of the
   fields that are then plowed has been turned. That a cell falls due just as its team's pass goes
   over it, in its crop's season, is only tested.
3. **No soil crosses a standing hedge.** It's proved that turning a cell changes only cells of its
   own field. They're the cell, its open neighbors, and with the heavy plow, the open cell beyond
   each. Plowing changes no soil under a hedge, on wild ground or in pasture.

**Plowing.** It's proved that each cell is turned in the order that it falls due, by its own field's
plan and plow. Each plow throws just the amounts that the rules give, or less only if the cell has
no soil left. A turn loosens subsoil only in its own cell, and only down to the plow's depth. The
totals, highest bank and deepest cut that are worked out for the ledger are the soil's own. These
are only tested:

- A plan throws the right way at every bearing, and that raises ridges and lynchets.
- Each throw has the cell's own mix of topsoil and subsoil. Random runs of frames, paces, changes,
  jumps and drops are compared, unit for unit, with a plain version that plows from Year 1.
- Each layout's soil in Year 201 is what it has always been, by a checksum of every cell.

**Hedges and names.** It's proved that the fields are just as the rules define them. Planting only
turns open ground into hedge, and misses none under the stroke. Grubbing takes just the hedge in its
reach. Afterward, each field has the plan that the most of its ground had. It either keeps the name
and crop of the old field that it takes after, or has another crop and a name that isn't given as
taken. Changing a plan keeps the hedges, the names and the other plans. Every layout begins with the
light plow, and planting and grubbing never bring in the first heavy one. These are only tested:

- The right cells are found under a stroke or in its reach, and its ends are carried by the rule.
- A field takes after the right old one, and no two fields share a name.
- The names that are taken are those used that year, and those that Undo could bring back.
- Choosing a pattern or a direction leaves the plow alone.

**The clock.** It's proved that the pace makes no difference to the soil, however the time is cut
into frames. Whenever the date moves on, all the plowing that's due by then is done. Unless you jump
or start over, the date never runs backward, only plowing changes the soil, and a pause stops both.
Changing a hedge, a plan or the pace moves neither. The clock goes on at the pace's rate, by the
time that the page counts for each frame. At Furrows, the crops and teams that are picked for the
map are those of the year that's being plowed. "Follow a team" skips only at Furrows, never passes a
moment when a team is at work, and leaves the soil as waiting would. It stops where a team is at
work, or at a change that leaves none to come. These are only tested:

- The page measures its frames, the rates are those on the buttons, and the right month is shown.
- A plowed field has teams every year, and the following skips and ends when it should.

**The history and jumps.** It's proved that any way of coming to a date gives just what waiting
would, so the three rules hold across jumps too. The history stays in order, with at most one change
at a moment. Only a change at that moment, a drop or starting over can alter it, and a drop takes
just what lies ahead. A change does nothing while any lie ahead or a jump is under way. A jump stays
paused, and ends at its date unless it's stopped. Starting over gives Year 1, with nothing turned
and no history. These are only tested:

- The list says what was done. Random runs of joins, divisions, flips and undoing are compared with
  a model that follows each field.
- A jump sets out for the year that you typed or the line that you chose, and bad years are refused.
- A return plows under 20 years, and makes at most three changes again. Its time was measured by
  hand, at about half a second.
- Undo puts back the right hedges and plans, and joins the right moves of the slider.

**The page.** The compiler checks that only the frames, following a team, a jump and the Start over
menu can move the date or the soil. It's proved that the page never drops changes, or starts over a
hill that has been changed, unless you've just answered yes to a question. It's also proved that the
cells which the section picks for its hedges are all hedge. The rest of the page is only tested:

- Each control asks for the right change, the keys draw what the mouse does, and the page asks the
  right question or says why it refuses.
- The date, the ledger, the chart, the comparison and the notices are shown as the rules say.
- The picture has its fields, crops, hedges, teams, shadows, ridges, chalk, ghosts and section. The
  tests run the shaders on a GPU that's drawn in software, so no real frame rate has been measured.
- The map, its controls and the notices fit windows from 320 pixels wide, and a scroll by touch
  changes nothing. Touch is emulated in Chromium, and hasn't been tried on a real phone.

**Where the proofs stop.** They say nothing about the geometry, which is in floats, or about how
long anything takes. They don't rule out a panic, and whatever isn't proved safe, such as an index,
is checked at run time. No proof would stop new code in page/state.stet from replacing the whole
hill, and so getting round the rules for the history and the clock. To catch that, tests find every
button, slider, shortcut and tool that shows during a pause, use it, and look for a change in the
date or the ledger.

## Known limits

- A phone is best held upright. Held sideways, its map is small, and if it's then over 700 pixels
  wide, there may be hardly any map and the page doesn't scroll.
- The tools lie over the foot of the map. On a touch screen 320 pixels wide, the pace buttons run 7
  pixels off the edge.
- A first jump to Year 2,000 takes 20 to 30 seconds. A return can be nearly as slow if it's far past
  Year 2,000, or to years that have since been plowed with other changes.
- Replaying a long run of turns by the Direction slider can freeze the page for about 20 seconds.
- A jump almost stops while its tab is hidden.
- Below ten frames a second the clock runs slow, since a frame counts for at most a tenth of a
  second.
- "Bare soil" still shows grass on pasture.
- Grubbing up hedges changes the ledger's percentages, though no soil moves, since the ground under
  them now counts as farmland. In the example, the ghosts have 24% chalky land and yield 86%.
- If a field gets the other plow and is divided in one year, its line names every part, however many
  there are.
- "Forget it" appears under the pointer, so a second click on the right of "Keep for comparison" can
  forget what the first one kept.
- Escape doesn't break off a stroke that's drawn with the mouse.

## Liberties that it takes

- Years and Centuries are time-lapses, which plow whole years between pictures while the season
  moves slowly. Only at Furrows are the teams that you see the ones moving the soil.
- Furrows and crops are drawn by the date, so a field that's changed during a pause may look plowed
  before its soil has moved. The ledger and the section's ground show the soil as it is.
- The light exaggerates heights, more so under a high sun. The section and the ledger don't.
- Each team is drawn larger than life, and a pass stands for several real furrows.
- All of a cell's loose soil is evenly mixed, even in a bank that's deeper than the plow runs.
- The plow is the only thing that moves soil. There's no rain, and no new topsoil forms.

## Where the code is

It's all in site/src. The folder **rules/** has the rules and their claims, and draws nothing. A
file's tests are beside it.

| To learn about | Read |
|-|-|
| cells, places and lines | grid.stet and geometry.stet |
| turning one cell, and plowing a year | soil.stet, land.stet and farm.stet |
| where and when the teams go | plan.stet, passes.stet and route.stet |
| hedges, and the fields between them | hedges.stet, fields.stet and estate.stet |
| which field is which, and what it began a year as | lineage.stet |
| dates and the clock | dates.stet and calendar.stet |
| the history, its list and jumps | history.stet, chronicle.stet and waymarks.stet |
| how those fit together | world.stet |
| what plowing and a history have to give, for the claims | model.stet and replay.stet |

The folder **picture/** has the shaders. There map.stet puts the map together, and section.stet
draws the section.

The folder **page/** has the state and the controls, which app.stet lays out. The one world is in
state.stet. Every change to a hedge or a plan goes through edits.stet, and Undo's rule is in
undo_steps.stet. The chosen field is in choice.stet, the way of looking is in lenses.stet, and jumps
begin in travel.stet.

The tests that open the page are beside app.stet, with a file for each subject, such as undo.tests.
The helpers that they share are in **helpers/**.

The page uses Stet's look, icons, gestures, zoom buttons, undo, menus, dialog, toasts, tooltips and
shortcuts. It leaves out extra/zoomable's frame, which enlarges a finished picture where this one is
drawn afresh at each zoom. It leaves out extra/panes, since a phone needs one column that scrolls,
and extra/data_table, since the ledger is a few labeled figures with nothing to sort, and the
history is a list of buttons in one order. Its sliders are the browser's, since widgets/range_slider
has two thumbs.
