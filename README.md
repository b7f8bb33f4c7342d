# Centuries of Plowing

A chalk hillside, seen from above, where ox teams plow the same passes year after year. Each furrow
tosses a little soil to one side. Over the centuries ridges rise, knolls wear white, steps gather
against the hedges, and the crops show where the topsoil has gone. It's written in Stet, and needs
a browser that has WebGPU.

    stet run     # serves it at http://127.0.0.1:8080
    stet test    # runs the tests
    stet prove   # proves the rules

## What you can do

- **Draw hedges** and grub them up. The fields follow from the hedges.
- **Say how each field is plowed:** in ridges, one way, crosswise, or not at all, as pasture. Drag
  across it to set the direction. Throwing uphill holds a slope back.
- **Set the pace,** from following one team along its furrow to a century in five seconds.
- **Look** at the seasons, the bare soil, crop marks or the rise and fall, and draw a line for a
  section through the ground.
- **Leave only ghosts,** which takes the hedges away, sows grass and lowers the sun. Move the sun to
  find the old fields, or plow them again and watch them fade.

Start over has four layouts, and `?` lists the keys. Nothing is saved between visits.

## The rules

The map is 256 by 160 cells, each 1.5 m across. Soil is counted in whole units, each a hundredth of
a millimeter deep over one cell. A field is the open ground that can be reached by steps between
cells that share a side. Woods, the water meadow and the village green are never plowed.

**The ends of a hedge** are carried on to close a gap. Each goes to the nearest older hedge or wild
ground within 4 cells. Each then also goes to the nearest cell of its own stroke that's within 4
cells of it and at least 12 cells away along the stroke, which closes a ring. An end isn't carried
where that would make a new field of fewer than 20 cells, or take ground from such a field, so a
small field that you really draw stays as it is.

**Choosing a pace** itself changes neither the date nor the soil. The crops that are shown may
change as you slow to Furrows, to those of the year that's being plowed. "Follow a team" does skip:
from April on, when the year's plowing is nearly over, it goes on to the next November, and no
farther. It does so when you press it, and again if the clock is running in those months with no
team on the map to follow.

**A pause** stops the date and the soil, and starting over during one gives the untouched hill. Once
the clock runs, any of this year's plowing that's overdue is done, by the hedges and plans that
stand then. So pasture that's plowed up in spring gets its year's plowing at once.

**These are proved,** for any hedges, plans and soil:

- Not a unit of topsoil or of subsoil is lost or made. Each field also keeps its own total of both
  while it's plowed.
- No soil crosses a standing hedge. Turning a cell changes only that cell and open cells that share
  a side with it, and the soil under a hedge, on wild ground or in pasture doesn't change at all.
- A year's route has every cell of every plowed field exactly once, and no other cell. A year can't
  end until each of those has been turned, and none is turned twice, even if the hedges or the plans
  change partway through.
- Every open cell is in one field, open neighbors are in the same field, and each cell of a field
  has a way back to its gate.
- Changing hedges or plans itself moves no soil, and whatever is done on the page, no cell is turned
  while the clock is paused. That proof rests on Stet's model of a page, which is experimental.
- No pace changes the calendar's year or month until some time has passed at it. While the calendar
  runs at Furrows, it picks the crops and teams of its own year.
- The amount that's reckoned for a throw is larger downhill than on the level, once the drop is a
  millimeter, and is never less on steeper ground.

**These are only tested:**

- That turning a cell really moves that amount, to the side that the plan says, and that this
  raises ridges and lynchets.
- That each cell is turned at the moment when its team's pass goes over it. The passes are laid out
  in floats, and decide only when a cell is turned and which way it's thrown.
- That a hedge you draw has no gaps, where its ends are carried, and which plan and name a new field
  gets.
- That a pause stops the date, and that overdue plowing is done as soon as the clock runs.
- How far the date moves at each pace and when you follow a team, and that the page shows the
  calendar's date and the teams that it picks.
- That the faster paces plow every year, and that the soil ends up the same at any pace.
- The ledger, the controls and the picture. The page's tests run the shaders, and look for the
  fields, crops, hedges, teams, sheep, shadows, ridges, chalk, ghosts and the section. They run on a
  GPU that's drawn in software, so the frame rate on a real one hasn't been measured.

## Liberties that it takes

- Years and Centuries are time-lapses. Whole years are plowed between pictures, while the season
  that's shown moves slowly. At the pace of Furrows, the teams you see are the ones moving the soil.
- Furrows and crops are drawn by the date, so a field that's changed during a pause may look plowed
  before its soil has moved. The ledger and the section's ground show the soil as it is.
- The light exaggerates heights, more so under a high sun. The section and the ledger don't.
- Each team is drawn larger than life, and a pass stands for several real furrows.
- A throw stops growing once the drop to the next cell is 90 cm.
- The plow is the only thing that moves soil. There's no rain, and no new topsoil forms.

## The code

It's all in site/src.

- **rules/** has no drawing. Start with soil.stet and land.stet, which turn one cell, and then
  farm.stet, which plows a year. fields.stet, passes.stet and route.stet work out where and when.
- **picture/** has the shaders. map.stet puts the map together, and section.stet draws the section.
- **page/** has the state and the controls, and app.stet lays them out.

The page uses Stet's look, icons, gestures, zoom buttons, undo, menus, dialog, toasts, tooltips and
shortcuts. It leaves out extra/zoomable's frame, which enlarges a finished picture where this one is
drawn afresh at each zoom. It leaves out extra/panes, since a phone needs one column that scrolls,
and extra/data_table, since the ledger is a few labeled figures with nothing to sort.
