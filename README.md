# Centuries of Plowing

A chalk hillside, seen from above, where ox teams plow the same passes year after year. Each furrow
tosses a little soil to one side. Over the centuries ridges rise, knolls wear white, steps gather
against the hedges, and the crops show where the topsoil has gone. It's written in Stet, and needs
a browser that has WebGPU.

    stet run     # serves it at http://127.0.0.1:8080
    stet test    # runs the tests
    stet prove   # proves the rules

## What you can do

- **Draw hedges** and grub them up. The fields follow from the hedges.
- **Say how each field is plowed:** in ridges, one way, crosswise, or not at all, as pasture. Drag
  across it to set the direction. Throwing uphill holds a slope back.
- **Give a field the heavy plow,** which throws twice as far, and see its lynchets grow faster.
- **Set the pace,** from following one team along its furrow to a century in five seconds.
- **Look** at the seasons, the bare soil, crop marks or the rise and fall, and draw a line for a
  section through the ground.
- **Leave only ghosts,** which takes the hedges away, sows grass and lowers the sun. Move the sun to
  find the old fields, or plow them again and watch them fade.
- **Go to any year,** back or forward, and try it differently from there.
- **Keep a date for comparison,** and see it beside the present in the ledger, the section and the
  rise and fall.

Start over has four layouts, and `?` lists the keys. To draw with the keyboard, Tab to the map. The
arrows move a cross, which the view follows. Enter begins and ends a straight line, and Escape
breaks it off.

A phone is best held upright. Held sideways, it has so little height that the whole hill comes out
small, and the tools lie over much of it. If it's then over 700 pixels wide, the section takes some
of that height too, and the page doesn't scroll, so there may be hardly any map.

## The rules

The map is 256 by 160 cells, each 1.5 m across. Soil is counted in whole units, each a hundredth of
a millimeter deep over one cell. A field is the open ground that can be reached by steps between
cells that share a side. Woods, the water meadow and the village green are never plowed.

**Zoomed right out,** the picture has every cell of the map, unstretched, whatever its shape. That's
the view on opening, after starting over and after "Show all". The woods around the map fade into
darkness. The tools lie over the foot of the picture, which is all on the first screen, except in a
narrow window that's under 375 pixels high, or under 442 if it's no more than 380 wide. There it
keeps room for the notices, and the page scrolls to the rest.

**The heavy plow** is a switch on the field's card, and every layout begins with it off, which is
the light plow. A toss has a part that's aimed east or west, and a part that's aimed north or south.
The heavy plow throws each part two cells that way, in place of one. If the second cell is a hedge,
wild ground or off the map, the part lands in the first, and if the first is, it isn't thrown. The
share of a drop still goes to the next cell. If a cell runs out of soil, the aimed part on a side
goes before that side's share. The depth, the passes and their dates are the same for both plows.

**The switch** is part of the field's plan, so flipping it is a change like any other. It stays as
it's set through other patterns and directions, and in pasture, where it plows nothing. The history
names each field that ends a year with another plow than it began with, or that tried the other and
went back. A part that's divided off that year began with the plow that the field it came from began
with, whatever was joined to that. One that Undo brings back from an earlier year began with the
plow that most of its ground had.

**The ends of a hedge** are carried on to close a gap. Each goes to the nearest older hedge or wild
ground within 4 cells. Each then also goes to the nearest cell of its own stroke that's within 4
cells of it and at least 12 cells away along the stroke, which closes a ring. An end isn't carried
where that would make a new field of fewer than 20 cells, or take ground from such a field, so a
small field that you really draw stays as it is.

**Choosing a pace** itself changes neither the date nor the soil. The crops that are shown may
change as you slow to Furrows, to those of the year that's being plowed.

**"Follow a team"** slows to Furrows. A team is at work from the start of its first pass to the end
of its last, whether or not it's drawn. If none of this year's is, the date goes on to when the next
one sets out, this year or next, and no farther. While you go on following at Furrows, the same
happens whenever no team is at work. At the other paces, following never moves the date. If no
field is plowed, pressing the button changes nothing, and a notice says why. The following ends when
the last plowed field goes down to grass, when you jump, or when you start over, which also shows
the whole map. The skip stops at each change that lies ahead, and goes on by the new plans.

**A pause** stops the date and the soil, unless you jump or start over, which gives the untouched
hill. Once the date moves on, any of this year's plowing that's overdue is done, by the hedges and
plans that stand then. So pasture that's plowed up in spring gets its year's plowing at once.

**The history** has every change to the hedges and plans, with its date to a millionth of a year.
That includes Undo and "Leave only ghosts". Changes at the same moment count as one, or as none if
they cancel out. The list has a line for each year with a change, oldest first, which is marked as
ahead until the last of them has been made. Starting over empties it. However you come to a date,
the soil, the hedges and the plans are what waiting from Year 1, and making those changes, would
give.

**"Go to year"** takes a whole number from 1 to 2,000, or to the latest year that this hill has
reached, even by changes that were then dropped. It may be written 1999 or 1,999. Anything else is
refused with a reason, and changes nothing. It goes to the start of that year, which is October, or
March for Year 1, and includes any change made at that moment. A line of the list goes to just after
its year's last change.

**A jump** arrives paused, and keeps the view, the sun, the section line and Undo's steps. It takes
about two seconds at most to a date that this history has passed through, up to Year 2,000. Years
that have since been plowed with other changes have to be plowed again. A jump shows its progress,
and no pace is lit meanwhile. Choosing one stops it at the date reached, and so do "Follow a team"
and "Change from here". Another jump takes its place.

**Changes that lie ahead** happen again at their dates, in a jump or at any pace. While there are
any, or a jump is under way, trying to change a hedge or a plan does nothing, and a notice says why.
"Change from here" shows while there are any. It pauses, and asks whether to drop them. Agreeing
also empties Undo. Refusing, or Escape, keeps them.

**The yield chart** has a point for every fifth year, or fewer after Year 1,200, and one for today.

**"Keep for comparison"** keeps the ground and the ledger of the date shown, in place of any kept
before, until "Forget it". They outlast jumps, dropped changes and starting over. Both sets of
figures are measured from Year 1, while "Rise and fall" measures from the kept ground.

**Start over** asks first if you've changed any hedge or plan since this hill was begun, even one
that you then undid or dropped. The clock goes on while it asks. Refusing, or Escape, changes
nothing.

**The four notices,** of moving ground, chalk, a bank and lasting earthworks, each come once for
each hill. One that a jump passes is skipped, and doesn't come later. One that's showing when you
start over stays for the rest of its seven seconds. All notices lie over the section, or over the
map in a narrow window that's too short to show the section. They cover no control, and scroll with
the page. While a dialog is open, they move up, clear of its buttons.

**A new field** gets the pattern, direction and plow that the most of its ground had, counting
together any old fields that agree in all three. The largest of those gives it its name and crop.
The largest part of a divided field keeps the name and the crop, and the other parts get other ones.
No two fields share a name, and a new one never gets a name that has been used that year, or that
Undo could bring back. So the history lists it as new, even if it was joined a moment before.
Planting and grubbing never change wild ground.

**The section** shows a hedge wherever its line crosses one, even between two cells that only touch
at a corner.

**A drag** with the Plow tool steers the first field that it comes to. With any tool, a stroke
that's broken off, as by a second finger, changes nothing.

**A touch that scrolls the page** changes nothing, even if it begins on a slider. A tap on a
slider's track, or a slide along it, moves it.

**Undo** takes back the last 40 changes to hedges and plans, and never the soil. Two moves of the
Direction slider that follow each other, on one field, are one change if no jump came between them,
and either the date didn't move or they were under two seconds apart. A jump counts even if it's
stopped, or goes to the same date. There's no Redo.

**Nothing is saved between visits.** Reloading or closing the page loses the hill, with no question.

## What's proved

These hold for any hedges, plans and soil.

**The soil**

- Not a unit of topsoil or of subsoil is lost or made. Each field also keeps its own total of both
  while it's plowed.
- No soil crosses a standing hedge. Turning a cell changes only that cell and open cells that share
  a side with it, and with the heavy plow, the open cell straight beyond each of those. The soil
  under a hedge, on wild ground or in pasture doesn't change at all.
- The light plow raises each open neighbor by the part of the toss that's aimed at it, plus an
  eighteenth of any drop to it, up to a drop of 90 cm. So it throws more downhill than on the level,
  wherever the drop is a millimeter or more.
- The heavy plow does the same, except that the aimed part goes to the cell beyond the neighbor
  wherever that's open too. Either plow gives less only if the cell has no soil left at all.
- A turn loosens subsoil only in its own cell, and only down to the plow's depth.
- The totals, highest bank and deepest cut that are worked out for the ledger are the soil's own.

**The years**

- Each year, every cell of every plowed field falls due once, and no other cell does. It's turned by
  its own field's plan for that year, and with that field's plow. Which way a plan throws is only
  tested.
- Cells are turned in the order that they fall due, and never early. None is turned twice in a year,
  even if the hedges or the plans change partway through. A year can't end until every cell of the
  fields that are plowed at its end has been turned.
- Whenever the date moves on, all the plowing that's due by then is done, in that year and every
  earlier one. Only a change at that very moment can leave some overdue.
- The pace makes no difference to the soil. While the hedges and plans stand, the land on a given
  day is the same however the time until then was cut into frames.

**Hedges and plans**

- Every open cell is in one field. Two cells are in the same field just when you can step from one
  to the other over open ground.
- Planting only turns open ground into hedge, and misses no open cell under the stroke. Grubbing
  only turns hedge into open ground, and takes just the hedge in its reach. Finding the cells that
  are under a stroke, or in its reach, is only tested.
- Changing a field's plan keeps the hedges and the other plans.
- After planting or grubbing, each field has the pattern, direction and plow that the most of its
  ground had, taken together. It has either the name and the crop of the old field that it takes
  after, or another crop. Picking that old field is only tested.
- A new field never gets a name that's given as taken. That those are the names which have been used
  that year, or which Undo could bring back, is only tested.
- Every layout begins with the light plow in every field. While every field has it, planting and
  grubbing never bring in the heavy one. That choosing a pattern or a direction leaves the plow
  alone is only tested.

**The history**

- However a date is come to, by frames, following, jumps or a jump that's stopped, every cell's
  soil, the hedges and the plans are exactly what waiting from Year 1, and making the history's
  changes at their dates, would give. The same cells have been turned so far that year, too.
- The rules above for the soil and the years hold across jumps and changes that happen again. The
  totals are always Year 1's, and each stretch of time is plowed within the hedges that stood then,
  with the plow that each field had then.
- The changes are kept oldest first. No two are at the same moment, and none leaves things as they
  were. What the list says of them is only tested.
- Frames, following and jumps never alter the history. A change touches it only at its own moment,
  and does nothing while any lie ahead or a jump is under way. That Undo's steps are left alone
  then, that the page says why, and that comparing makes no change, are only tested.
- Dropping takes just the changes that lie ahead.
- The page never drops changes, or starts over a hill whose hedges or plans have been changed,
  unless you've just answered yes to a question. That it asks the right one, and only then, is only
  tested.
- A jump keeps the clock paused, and ends at the date that it set out for, unless a pace, another
  jump or starting over stops it. That this is the year that you typed or the line that you chose,
  and which years are refused, are only tested.

**The clock**

- Changing hedges or plans, or choosing a pace, changes neither the soil nor the date.
- Unless you jump or start over, the date never runs backward, a pause stops both the date and the
  soil, and only plowing changes the soil. Starting over gives the first year, with nothing turned
  and an empty history.
- The clock goes on by the time that the page counts for each frame, at the pace's rate. The page
  counts at most a tenth of a second, so below ten frames a second the clock runs slow. Counting
  that time, and reading the year and month from the clock, are only tested.
- While the clock runs at Furrows, the crops and teams that are picked for the map are those of the
  year that's being plowed.
- When "Follow a team" skips ahead, it never passes over a moment when a team is at work, by the
  plans of that moment, and it leaves the soil as waiting would. It skips only at Furrows, and only
  if a team will work this year or next. It stops where a team is at work, or at a change that
  leaves none to come.
- On the page, only the frames, following a team, a jump and the Start over menu can move the date
  or the soil, and only that menu can start over. The compiler checks that for every handler and
  task.

**Where the proofs stop**

- The proofs say what happens once a change or a jump is asked for. That each control asks for the
  right one, and that the page shows the result, are only tested.
- No proof would stop new code in page/state.stet from replacing the whole hill, and so getting
  round the rules for the history and the clock. Nothing there does so today. To catch that, tests
  use every button, slider, shortcut and tool during a pause, and look for a change in the date or
  the ledger. They find the controls for themselves, and so try a new one too, unless it only shows
  in a dialog, in a menu or at some other time.
- The proofs don't rule out a panic, or say how long anything takes. Indexes and sums that aren't
  proved safe are checked at run time, as is that each field has one plan, and that some pass goes
  over each cell.
- Nothing is proved about the geometry, which is in floats, or about what's drawn, except that the
  cells which the section picks for its hedges are all hedge.

## What's only tested

- Which way a plan throws, at every bearing, and that this raises ridges and lynchets.
- That each cell falls due at the moment when its team's pass goes over it, in its crop's season.
  The passes decide only when a cell is turned, and are the same for both plows.
- That with no switch touched, the soil is what it was before there was a heavy plow. Each layout's
  is compared in Year 201, by a checksum of every cell.
- That each throw has the cell's own mix of topsoil and subsoil. Random runs of frames, paces,
  changes, jumps and drops are compared, unit for unit, with a plain version that plows from Year 1.
- Which cells lie under a stroke or in reach of it, so that a hedge you draw has no gaps, and where
  its ends are carried.
- Which field a new one takes its name and crop after, and that no two fields share a name.
- That the paces' rates are the ones on their buttons, that the page measures its frames, and when
  it asks for the skip.
- That a plowed field has teams every year, that they're drawn while they're at work, and when the
  following ends.
- That each notice comes once for each hill, is skipped by a jump, and covers no control in windows
  from 320 to 1,400 pixels wide.
- That a return plows under 20 years and makes at most three changes again. Its time was measured by
  hand in Chromium, on a server's CPU: about half a second at most, even with 150 changes. A first
  jump to Year 2,000 took 20 to 30 seconds, and left the page with 115 MB, or 200 with the changes.
  The heavy plow takes about as long as the light one.
- What the list says, where its lines jump to, and that the chart is that of the date. Random runs
  of joins, divisions, flips and undoing are compared with a model that follows each field.
- That zooming right out shows every cell, on screens of 1 to 4,000 pixels each way, and that the
  picture fits the window.
- That the section shows each hedge that it crosses, at any angle.
- Which moves of the Direction slider are one step of Undo.
- That a scroll by touch from any button, field or slider of the panel changes nothing. That's in
  Chromium, with emulated touch, and hasn't been tried on a real phone.
- What's kept for comparison, and how the ledger, the section and the rise and fall show it.
- That each control asks for the right hedges and plans, that Undo puts back the last ones, and that
  starting over uses the untouched hill.
- That the keys draw what the mouse does, and that the map's controls fit windows from 320 pixels
  wide.
- That the page shows the calendar's date and the teams that it picks, the ledger's figures, and its
  chalk and harvests.
- The picture. The page's tests run the shaders, and look for the fields, crops, hedges, teams,
  sheep, shadows, ridges, chalk, ghosts and the section. They run on a GPU that's drawn in software,
  so the frame rate on a real one hasn't been measured.

## Liberties that it takes

- Years and Centuries are time-lapses. Whole years are plowed between pictures, while the season
  that's shown moves slowly. At the pace of Furrows, the teams you see are the ones moving the soil.
- Furrows and crops are drawn by the date, so a field that's changed during a pause may look plowed
  before its soil has moved. The ledger and the section's ground show the soil as it is.
- The light exaggerates heights, more so under a high sun. The section and the ledger don't.
- Each team is drawn larger than life, and a pass stands for several real furrows.
- A throw stops growing once the drop to the next cell is 90 cm.
- All of a cell's loose soil is evenly mixed, even in a bank that's deeper than the plow runs.
- The plow is the only thing that moves soil. There's no rain, and no new topsoil forms.

## The code

It's all in site/src.

- **rules/** has no drawing. Start with soil.stet and land.stet, which turn one cell, and then
  farm.stet, which plows a year. fields.stet, passes.stet and route.stet work out where and when,
  and world.stet ties the farm to the calendar. model.stet says plainly what plowing has to do, for
  the claims. history.stet has the changes, replay.stet says plainly what they have to give, and
  waymarks.stet keeps the land at dates on the way, for jumps to start from.
- **picture/** has the shaders. map.stet puts the map together, and section.stet draws the section.
- **page/** has the state and the controls, and app.stet lays them out.

The page uses Stet's look, icons, gestures, zoom buttons, undo, menus, dialog, toasts, tooltips and
shortcuts. It leaves out extra/zoomable's frame, which enlarges a finished picture where this one is
drawn afresh at each zoom. It leaves out extra/panes, since a phone needs one column that scrolls,
and extra/data_table, since the ledger is a few labeled figures with nothing to sort, and the
history is a list of buttons in one order. Its sliders are the browser's, since widgets/range_slider
has two thumbs.
