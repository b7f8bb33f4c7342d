// Lays out a field's passes, and shares them among plow teams. A pass follows one line of the
// furrows, and is one cell wide. Times here are fractions of the year.
import math { pi }
import shading { Vec2, direction, mix, random, saturate }
import ./crops { Crop, plowing_time }
import ./dates { Tick }
import ./geometry { center_of }
import ./grid { Cell }
import ./plan { Furrows, strip_width }

// Oxen can only pull so far without a rest, so a longer strip is shared between several teams.
const furlong: F32 = 64

// Turning at the headland takes as long as plowing this many cells.
const turn_length: F32 = 6

// A team with the longest possible passes needs all of the plowing time.
pub const time_per_cell: F32 = plowing_time / (strip_width * (furlong + turn_length))

// `from` and `to` are distances along the furrows, in the order that the team reaches them.
pub data Pass { line: Int, from: F32, to: F32, start: F32, end: F32 }

pub fn Pass.time_at(self, along: F32) -> F32 { mix(@start, @end, (along - @from) / (@to - @from)) }

pub fn Pass.reaches(self, along: F32) -> Bool { min(@from, @to) <= along <= max(@from, @to) }

pub data Team { furrows: Furrows, passes: List<Pass> }

// A team is at work from the start of its first pass to the end of its last, turns and all.
pub spec fn Team.is_at_work(self, tick: Tick) -> Bool {
  @passes.first() is some(first)
    and @passes.last() is some(last)
    and dates.tick_at(first.start) <= tick <= dates.tick_at(last.end)
}

// The first moment from this one on when it's at work. This is none once its work is done.
pub fn Team.next_work(self, from: Tick) -> Tick? {
  (first, last) = (try @passes.first(), try @passes.last())
  next = max(from, dates.tick_at(first.start))
  if next <= dates.tick_at(last.end) { next } else { none }
}

// How far a field extends along one line.
data Span { low: F32, high: F32 }

pub fn line_at(furrows: Furrows, at: Vec2) -> Int { furrows.across(at).floor().to_int_clamped() }

pub fn lay_out(cells: [Cell], furrows: Furrows, crop: Crop) -> List<Team> {
  var teams = List<Team>()
  for strip, spans in spans_by_strip(cells, furrows) {
    pieces = spans.filter_map(span => span?.furlongs()).max() else continue
    for piece in 0..pieces {
      shares = spans.map(span => span.map(it => it.piece(piece, pieces)))
      var team = Team { furrows, passes: passes_of(strip, shares, furrows) }
      team.set_out(crop, lateness: random(strip * 100 + piece + cells.size))
      teams.push(team)
    }
  }

  teams
}

// For each strip that crosses the field, the span of each of its lines, from left to right.
fn spans_by_strip(cells: [Cell], furrows: Furrows) -> Map<Int, List<Span?>> {
  var strips = Map<Int, List<Span?>>()
  for cell in cells {
    (line, along) = (line_at(furrows, center_of(cell)), furrows.along(center_of(cell)))
    edit spans = strips.get_or_insert(line.floor_div(strip_width), List.filled(strip_width, none))
    slot = line.floor_mod(strip_width)
    span = spans[slot] else Span { low: along, high: along }
    spans[slot] = Span { low: min(span.low, along - 0.5), high: max(span.high, along + 0.5) }
  }

  strips
}

fn Span.furlongs(self) -> Int { ((@high - @low) / furlong).ceil().to_int_clamped() }

fn Span.piece(self, piece: Int, pieces: Int) -> Span {
  Span {
    low: mix(@low, @high, F32(piece) / F32(pieces)),
    high: mix(@low, @high, F32(piece + 1) / F32(pieces)),
  }
}

// A plow that only throws to its right gathers a ridge by circling outward from the crown. One
// that can throw to either side works across the strip, each slice falling into the last furrow.
const circling = [2, 3, 1, 4, 0, 5]
const side_by_side = [5, 4, 3, 2, 1, 0]

fn passes_of(strip: Int, spans: [Span?], furrows: Furrows) -> List<Pass> {
  var passes = List<Pass>(), start: F32 = 0
  for slot in if furrows.is_ridged { circling } else { side_by_side } {
    span = spans[slot] else continue
    line = strip * strip_width + slot
    (from, to) = if furrows.heading_of(line) > 0 {
      (span.low, span.high)
    } else {
      (span.high, span.low)
    }

    end = start + (span.high - span.low) * time_per_cell
    passes.push(Pass { line, from, to, start, end })
    start = end + turn_length * time_per_cell
  }

  passes
}

// A team with time to spare sets out later, by a `lateness` from 0 to 1.
fn Team.set_out(edit self, crop: Crop, lateness: F32) {
  last = @passes.last() else return
  delay = crop.plowed_from + (plowing_time - last.end) * lateness
  for edit pass in @passes {
    pass.start += delay
    pass.end += delay
  }
}

// `side` is 1 if the team is throwing to its right, -1 if to its left, and 0 while it turns.
// `presence` rises from 0 to 1 as it sets out, and falls again as it finishes.
pub data Pose { at: Vec2, facing: Vec2, side: F32, presence: F32 }

// Where the team's plow is. This is none before its work begins, and once it's done.
pub fn Team.pose_at(self, time: F32) -> Pose? {
  index = try @passes.find_last_where(pass => pass.start <= time)
  (first, pass, last) = (@passes[0], @passes[index], try @passes.last())
  presence = saturate(min(time - first.start, last.end - time) / (2 * time_per_cell))
  heading = @furrows.heading_of(pass.line)
  facing = @furrows.ahead * heading
  if time <= pass.end {
    along = mix(pass.from, pass.to, (time - pass.start) / (pass.end - pass.start))
    side = if @furrows.is_ridged { 1 } else { heading }
    return Pose { at: @place(pass, along), facing, side, presence }
  }

  next = try @passes.get(index + 1)
  turned = (time - pass.end) / (next.start - pass.end)
  swing = if next.line > pass.line { heading } else { -heading }
  Pose {
    at: @place(pass, pass.to).mix(@place(next, next.from), turned),
    facing: facing.rotate(direction(turned * pi * swing)),
    side: 0,
    presence,
  }
}

fn Team.place(self, pass: Pass, along: F32) -> Vec2 { @furrows.place(along, F32(pass.line) + 0.5) }
