# Reviews

## 2027-01-09, at f07a610

I read the rules and the page, and drove the built page in Chromium by mouse, keys and emulated
touch. That took in the ticket's first case, refused changes, odd years, phone windows, 914 fields,
250 changes, and the heavy plow up to Year 2,803. On four hills with random changes at random paces,
every return matched the first visit in its ledger, chart and plans, and waiting matched jumping. I
saw no soil lost, no wrong figure and no panic. I had no real phone or GPU.

Places are cells, as (column, row).

### Bugs

**1. On a small phone held sideways, the page can't be scrolled past the map, and trying changes the
fields.**

- **Input:** In a touch window of 667 by 375, pause, and start over with the patchwork. Flick up on
  the top bar, by 90 pixels in a tenth of a second, to get to the field's card. Then swipe up, and
  down. Scrolling 185 pixels at 375 by 667 and turning the phone comes to the same place.
- **Right answer:** The card and the bar can still be reached, since the ticket says that it works
  on a phone.
- **What it did:** The page stopped 232 pixels down, with nothing but the map in the window. No
  swipe scrolls it from there, even with the Move tool, so the switch, Pause and Undo are out of
  reach until the phone is turned upright. The two swipes steered two fields: "White Knap turned
  from 10° to 180°. Coombe Piece turned from 20° to 0°." It also sticks at 640 by 360 and 568 by
  320. At 844 by 390 the card is beside the map.

**2. After a join and a division in one year, the history lists a flip that wasn't made, and leaves
out one that was.**

- **Input:** Paused in Year 1 of the patchwork, switch on the heavy plow for Hanging Close, and go
  to Year 11. Tap (59, 85) with Grub up, which joins Peasecroft to Cuckoo Pen. Draw a hedge from
  (110, 40) to (110, 57), which divides Hanging Close. Its western part is now called Peasecroft.
  Read the list, switch that part's heavy plow off, and read it again.
- **Right answer:** At first the part "is new, in one-way furrows at 90°", with no word of a plow,
  and after the flip it "went to the light plow". README.md says that a new field "began with the
  plow that most of its ground had", and the ticket has the list name each flip. Without the
  grubbing, that's just what the list says.
- **What it did:** At first it said "Peasecroft went from ridges to one-way furrows at 90°.
  Peasecroft went to the heavy plow." No ground had made either change. After the flip it said
  nothing of any plow, so the one real flip of that year isn't listed.

**3. On a touch screen 320 pixels wide, the pace buttons run off the edge.** Open the page at 320 by
640, with touch. It should fit the window, but "Centuries" sticks out by 7 pixels, and the page is
327 wide.

### For the owner to decide

README.md allows each of these.

- **One Undo can take back two turns that are a century apart.** On the bare hill, slide Direction
  to 90 in Year 1, go to Year 101, slide it to 270, and press Undo. It goes to 10, and not to 90,
  and the list gains "Year 101 Upper Linch turned from 90° to 10°". If you slide it to 10 in place
  of 270, the list has two lines and there's nothing to undo. The rule that a run of turns is one
  change is older than jumps. Should a jump end the run?
- **Two kinds of return are slow.** Going back one year from Year 2,803 took 18 seconds. After
  trying the light plow up to Year 1,000 and undoing that, a return to Year 990 took 20. Other
  returns took about half a second.
- **A slow device runs the clock slower than the pace's tip says.** At two frames a second, "A
  century in five seconds" gave 22 years.
- **The list names every part of a field that's switched on and divided in one year.** With 913 new
  fields, that one line had about 11,000 characters.

## 2027-01-09, a second look, at ef25d15

The code hasn't changed since the review above, so its bugs stand. I looked where it didn't: the
picture and the section, tablets and short windows, scrolling by touch, interrupted strokes, held
keys, a hidden tab, large text and forced colors. I also ran the heavy plow downhill to Year 23,519.
I saw no soil lost and no panic. It was all in Chromium, on the page from `stet build`, with
emulated touch and a GPU drawn in software.

### Bugs

**4. On a phone, scrolling from the Direction slider changes the field, and can plow up pasture.**

- **Input:** In a touch window of 390 by 800, pause, and start over with the patchwork. Tap
  (20, 125), which is the pasture of Town Close, and scroll down to its card. Put a finger on the
  Direction slider's track, four fifths of the way along, and swipe straight up by 200 pixels.
- **Right answer:** The page scrolls, and the plan stays. The finger never moved along the slider,
  and the browser took it for a scroll.
- **What it did:** The page scrolled, and the history gained "Town Close went from pasture to ridges
  at 294°." No notice showed, and Undo was off the screen. On Hanging Close, the same swipe turned
  90° to 294°. It happened on the first try and on every second one after that, 8 times in 16.

**5. On a phone held sideways that's over 700 pixels wide, there's hardly any map.** These windows
get another layout than those of bug 1.

- **Input:** Open the page with touch at 740 by 360, and at 740 by 280, which leaves 80 pixels for a
  browser's bars.
- **Right answer:** There's enough map to choose a field and draw on, or the page scrolls to it. The
  ticket says that it works on a phone, and README.md that the map's controls fit.
- **What it did:** At 740 by 360 the map is 97 pixels high, and the tools and their hint lie over 70
  of those, across most of the fields. At 740 by 280 it's 17 pixels high, and only the bottom edge
  of the tools and zoom buttons shows. The page doesn't scroll. The map is 77 high at 750 by 340,
  and 109 at 844 by 340.

**6. On a tablet held upright, the whole map can't be shown.**

- **Input:** In a touch window of 820 by 1,180, start over with the bare hill. Try "Zoom out" and
  "Show all". Then draw a level hedge from the left edge of the map to the right.
- **Right answer:** All 256 columns show, since README.md says that starting over "shows the whole
  map". The hedge then divides the hill.
- **What it did:** Only the middle 154 columns show, with woods filling about a third of the height.
  Both buttons are disabled. The hedge stops short at both ends, so the list has "Hedges planted."
  and no new field. The rest of the hill can only be reached by moving the map. At 768 by 1,024, 177
  columns show. In a laptop's window of 1,366 by 650, the top of the upper fields is cut off.

**7. A section straight across a slanting hedge can leave the hedge out.**

- **Input:** On the bare hill, with the keys, plant a hedge from (48, 0) to (198, 150). Draw a
  section from (148, 61) to (118, 91).
- **Right answer:** The section shows the hedge, as it does one cell higher, from (148, 60) to
  (118, 90). The map shows both lines crossing it.
- **What it did:** It shows no hedge, just as if that had been grubbed up. Of four such lines, each
  a cell below the last, two had none. I saw it with the mouse too, in Year 301, on lines drawn
  between the middles of cells.

### For the owner to decide

- **Replaying a run of turns can freeze the page.** In the patchwork, at Furrows, hold the right
  arrow on Direction to turn Hanging Close from 90° to 270°. Go to Year 1, and choose Years. The
  page stopped for 17 seconds, and for 20 with Centuries. The list has just one turn there.
- **A jump almost stops in a hidden tab.** A first jump to Year 1,000 took 31 seconds in view.
  Behind another tab, it had reached Year 111 after a minute.
- **"Bare soil" doesn't bare pasture.** After "Leave only ghosts" in Year 301, it shows green and
  yellow grass, over the words "Topsoil is brown, and plowed-up chalk is white."
- **Grubbing hedges improves the ledger, though no soil moves.** In the patchwork's Year 301, "Leave
  only ghosts" takes the yield from 85% to 86%, and the chalky land from 25% to 24%. So a comparison
  of hills with different hedges isn't over quite the same ground.
- **A double click on the right of "Keep for comparison" keeps nothing,** since "Forget it" appears
  under the pointer.
- **Escape doesn't break off a stroke that's drawn with the mouse.** The hedge is still planted.
  README.md promises that only for the keys.
