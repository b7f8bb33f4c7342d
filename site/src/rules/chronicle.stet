// Puts a history into words, with a line for each year that has a change.
import ./dates { Date }
import ./estate { Layout }
import ./fields { Cover }
import ./grid { cell_count }
import ./history { History }
import ./lineage { Story }
import ./plan { Pattern, Plan }

// `date` is that of the year's last change.
pub data Line { date: Date, account: Text }

// Any more new fields than this are counted, and not named.
const most_named = 3

const only_ghosts = "Only ghosts left, with every hedge grubbed up and the land down to grass."

pub fn lines_of(history: History) -> List<Line> {
  var lines = List<Line>(), layouts: List<Frozen<Layout>> = [history.first]
  for at, change in history.changes {
    layouts.push(change.layout)
    if history.changes.get(at + 1)?.date.year == change.date.year { continue }
    lines.push(Line { date: change.date, account: account_of(change.date.year, layouts) })
    layouts = [change.layout]
  }

  lines
}

// The first layout is the one that the year began with.
fn account_of(year: Size, layouts: [Frozen<Layout>]) -> Text {
  stories = lineage.stories_of(year, layouts)
  is_grubbed = is_any_cell_made(:open, layouts)
  var sentences: List<Text> = if is_grubbed and has_only_ghosts(layouts[layouts.size - 1]) {
    [only_ghosts]
  } else {
    hedge_changes(is_any_cell_made(:hedge, layouts), is_grubbed)
      + stories.filter_map(story => furrow_change(story))
      + new_fields(stories)
  }

  sentences += plow_changes(stories)

  // Grubbing up and replanting a hedge at one moment, and undoing both at another, can do this.
  if sentences.is_empty() { return "Fields given other names or crops." }
  sentences.join(" ")
}

fn is_any_cell_made(cover: Cover, layouts: [Frozen<Layout>]) -> Bool {
  for step in 1..layouts.size {
    (before, after) = (layouts[step - 1].covers, layouts[step].covers)
    if before == after { continue }
    for cell in 0..cell_count {
      if after[cell] == cover and before[cell] != cover { return true }
    }
  }

  false
}

fn has_only_ghosts(layout: Frozen<Layout>) -> Bool {
  not layout.covers.has(:hedge) and layout.is_all_pasture()
}

table hedge_changes(is_planted: Bool, is_grubbed: Bool) -> List<Text> {
  true  | true  => ["Hedges planted.", "Hedges grubbed up."]
  true  | false => ["Hedges planted."]
  false | true  => ["Hedges grubbed up."]
  false | false => []
}

// This is none for a field that's new, or whose pattern and direction stayed all year.
fn furrow_change(story: Story) -> Text? {
  first = try story.first
  if has_other_furrows(first, story.last) { return "{story.name} {difference(first, story.last)}." }
  if story.plans.any(plan => has_other_furrows(plan, story.last)) {
    return "{story.name} changed, and changed back."
  }

  none
}

fn has_other_furrows(one: Plan, other: Plan) -> Bool {
  one.pattern != other.pattern or one.bearing != other.bearing
}

fn new_fields(stories: [Story]) -> List<Text> {
  count = stories.count(story => story.first is none)
  if count > most_named { return ["{count} fields are new."] }
  stories
    .filter(story => story.first is none)
    .map(story => "{story.name} is new, in {plowing_of(story.last)}.")
}

// Fields whose plows changed in the same way share a sentence.
fn plow_changes(stories: [Story]) -> List<Text> {
  var names = Map<Text, List<Text>>()
  for story in stories {
    if plow_change(story) is some(change) { names.get_or_insert(change, []).push(story.name) }
  }

  names.map((change, fields) => "{listed(fields)} {change}.")
}

fn plow_change(story: Story) -> Text? {
  plow = story.last.plow
  if story.first_plow != plow { return "went to the {plow.name} plow" }
  tried = try story.plans.first_where(plan => plan.plow != plow)?.plow
  "went to the {tried.name} plow, and back to the {plow.name} one"
}

fn listed(names: [Text]) -> Text {
  (others, last) = (names[..names.size - 1], names[names.size - 1])
  if others.is_empty() { last } else { "{others.join(", ")} and {last}" }
}

table words_for(pattern: Pattern) -> Str {
  :ridges  => "ridges"
  :one_way => "one-way furrows"
  :crossed => "crosswise furrows"
  :pasture => "pasture"
}

fn plowing_of(plan: Plan) -> Text {
  if plan.pattern == :pasture { "pasture" } else { "{words_for(plan.pattern)} at {plan.bearing}°" }
}

fn difference(before: Plan, after: Plan) -> Text {
  if before.pattern == after.pattern { return "turned from {before.bearing}° to {after.bearing}°" }
  "went from {words_for(before.pattern)} to {plowing_of(after)}"
}
