# Reviews

## 2027-01-09, at f07a610

I read the rules and the page, and drove the built page in Chromium by mouse, keys and emulated
touch. That took in the ticket's first case, refused changes, odd years, phone windows, 914 fields,
250 changes, and the heavy plow up to Year 2,803. On four hills with random changes at random paces,
every return matched the first visit in its ledger, chart and plans, and waiting matched jumping. I
saw no soil lost, no wrong figure and no panic. I had no real phone or GPU.

Places are cells, as (column, row).

### Bugs

**1. On a small phone held sideways, the page can't be scrolled past the map, and trying changes the
fields.**

- **Input:** In a touch window of 667 by 375, pause, and start over with the patchwork. Flick up on
  the top bar, by 90 pixels in a tenth of a second, to get to the field's card. Then swipe up, and
  down. Scrolling 185 pixels at 375 by 667 and turning the phone comes to the same place.
- **Right answer:** The card and the bar can still be reached, since the ticket says that it works
  on a phone.
- **What it did:** The page stopped 232 pixels down, with nothing but the map in the window. No
  swipe scrolls it from there, even with the Move tool, so the switch, Pause and Undo are out of
  reach until the phone is turned upright. The two swipes steered two fields: "White Knap turned
  from 10° to 180°. Coombe Piece turned from 20° to 0°." It also sticks at 640 by 360 and 568 by
  320. At 844 by 390 the card is beside the map.

**2. After a join and a division in one year, the history lists a flip that wasn't made, and leaves
out one that was.**

- **Input:** Paused in Year 1 of the patchwork, switch on the heavy plow for Hanging Close, and go
  to Year 11. Tap (59, 85) with Grub up, which joins Peasecroft to Cuckoo Pen. Draw a hedge from
  (110, 40) to (110, 57), which divides Hanging Close. Its western part is now called Peasecroft.
  Read the list, switch that part's heavy plow off, and read it again.
- **Right answer:** At first the part "is new, in one-way furrows at 90°", with no word of a plow,
  and after the flip it "went to the light plow". README.md says that a new field "began with the
  plow that most of its ground had", and the ticket has the list name each flip. Without the
  grubbing, that's just what the list says.
- **What it did:** At first it said "Peasecroft went from ridges to one-way furrows at 90°.
  Peasecroft went to the heavy plow." No ground had made either change. After the flip it said
  nothing of any plow, so the one real flip of that year isn't listed.

**3. On a touch screen 320 pixels wide, the pace buttons run off the edge.** Open the page at 320 by
640, with touch. It should fit the window, but "Centuries" sticks out by 7 pixels, and the page is
327 wide.

### For the owner to decide

README.md allows each of these.

- **One Undo can take back two turns that are a century apart.** On the bare hill, slide Direction
  to 90 in Year 1, go to Year 101, slide it to 270, and press Undo. It goes to 10, and not to 90,
  and the list gains "Year 101 Upper Linch turned from 90° to 10°". If you slide it to 10 in place
  of 270, the list has two lines and there's nothing to undo. The rule that a run of turns is one
  change is older than jumps. Should a jump end the run?
- **Two kinds of return are slow.** Going back one year from Year 2,803 took 18 seconds. After
  trying the light plow up to Year 1,000 and undoing that, a return to Year 990 took 20. Other
  returns took about half a second.
- **A slow device runs the clock slower than the pace's tip says.** At two frames a second, "A
  century in five seconds" gave 22 years.
- **The list names every part of a field that's switched on and divided in one year.** With 913 new
  fields, that one line had about 11,000 characters.
