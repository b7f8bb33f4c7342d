// The list tells of just the changes that were made, in any run of joins, divisions, flips and
// undoing. The model here knows a field by a number that's never used again, and not by its name.
import random
import ./chronicle
import ./dates { Date }
import ./estate { Estate, Layout }
import ./fields { Fields, covers_of }
import ./history { History }
import ./land { Plow }
import ./lineage { Naming }
import ./plan { Plan }

// Four plots in a row, with a hedge that comes and goes between each two.
const drawing = "....#..#.......#..."
const plots = [0, 5, 8, 16]
const gaps = [4, 7, 15]

// `numbers` has the field that each plot is in. `first_plows` has the plow that each field began
// the year with, or that the one it was divided from did.
data Hill {
  estate: Estate,
  history: History,
  date: Date = Date(1, 0),
  undo_steps: List<(Layout, List<Int>)> = [],
  numbers: List<Int> = [0, 1, 2, 3],
  next_number: Int = 4,
  standing_at_first: List<Int> = [],
  first_plows: Map<Int, Plow> = Map(),
}

fn Hill.new(edit rng: random.Rng) -> Hill {
  var plans = List<Plan>()
  for field in 0..plots.size {
    plans.push(Plan { pattern: :ridges, bearing: field, plow: Plow.all[rng.below(2)] })
  }

  estate =
    Estate.new(Fields.survey(covers_of([drawing])), lineage.first_identities(plans.size), plans)
  Hill { estate, history: History.new(estate.layout()) }
}

fn field_of(estate: Estate, plot: Int) -> Int {
  estate.fields.field_of(plots[plot]) else panic("a plot is always open")
}

fn Hill.plan(self, plot: Int) -> Plan { @estate.plans[field_of(@estate, plot)] }

fn Hill.name(self, plot: Int) -> Text { @estate.identities[field_of(@estate, plot)].name }

fn Hill.begin_year(edit self) {
  (@date, @standing_at_first, @first_plows) = (Date(@date.year + 1, 0), @numbers, Map())
  for plot in 0..plots.size { @first_plows[@numbers[plot]] = @plan(plot).plow }
}

fn Hill.change(edit self, take estate: Estate) {
  @undo_steps.push((@estate.layout(), @numbers))
  @history.record(@date, estate.layout())
  @estate = estate
}

fn Hill.flip(edit self, plot: Int) {
  plow = if @plan(plot).plow == :light { Plow.heavy } else { Plow.light }
  @change(@estate.with_plan(field_of(@estate, plot), Plan { ..@plan(plot), plow }))
}

fn Hill.join_or_divide(edit self, gap: Int) {
  var covers = @estate.fields.covers
  covers[gaps[gap]] = if covers[gaps[gap]] == :open { :hedge } else { :open }
  old_names = List.filled_by(plots.size, plot => @name(plot))
  old_numbers = copy @numbers
  naming = Naming(@history, @date.year, @undo_steps.map(step => step.0))
  @change(@estate.with_covers(covers, naming))

  // Whatever keeps the name of a field beside the gap is that field.
  for plot in 0..plots.size {
    name = @name(plot)
    if name == old_names[plot] { continue }
    if covers[gaps[gap]] == :open {
      @numbers[plot] = old_numbers[if name == old_names[gap] { gap } else { gap + 1 }]
    } else {
      @numbers[plot] = @next_number
      if @first_plows.get(old_numbers[plot]) is some(plow) { @first_plows[@next_number] = plow }
    }
  }

  @next_number += 1
}

fn Hill.undo(edit self) {
  (layout, numbers) = @undo_steps.pop() else return
  @history.record(@date, layout)
  (@estate, @numbers) = (layout.estate(), numbers)
}

fn Hill.expect_true_line(self) {
  line =
    chronicle.lines_of(@history).last_where(line => line.date.year == @date.year)?.account else ""
  expect not line.contains("turned") and not line.contains("changed")
  new_count = Set.of(@numbers.filter(number => not @standing_at_first.has(number))).size
  for plot, number in @numbers {
    plan = @plan(plot)
    told = line.split('.').list().filter(sentence => sentence.contains(@name(plot)))
    expect told.any(sentence => sentence.contains(" is new"))
      == (not @standing_at_first.has(number) and new_count <= 3)

    // One that Undo has brought back from an earlier year has none.
    first_plow = @first_plows.get(number) else continue
    for plow in Plow.all {
      expect told.any(sentence => sentence.ends_with("went to the {plow.name} plow"))
        == (plow == plan.plow and plow != first_plow)
    }
  }
}

test "a line has each new field and each flip, and no change that wasn't made" (seed: u64) {
  set_time_limit(2m)
  var rng = random.new(seed)
  var hill = Hill.new(edit rng)
  hill.begin_year()
  for _ in 0..20 {
    match rng.below(10) {
      0..=3 => hill.join_or_divide(rng.below(gaps.size))
      4 | 5 => hill.flip(rng.below(plots.size))
      6 | 7 => hill.undo()
      8 => hill.date.tick += 1
      else => hill.begin_year()
    }

    hill.expect_true_line()
  }
}
