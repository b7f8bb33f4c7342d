// Every change that has been made to one hill's hedges and plans, with its date.
import ./dates { Date, first_date, year_ticks }
import ./estate { Layout }

// `layout` is what stood once the change had been made.
pub data Change { date: Date, layout: Frozen<Layout> }

pub type History { pub readonly first: Frozen<Layout>, pub readonly changes: List<Change> }
  claim every change in @changes { first_date <= change.date and change.date.tick < year_ticks }
  // The changes are oldest first, and no two are at the same moment.
  claim every later in 0..@changes.size {
    every earlier in 0..later { @changes[earlier].date < @changes[later].date }
  }
  // None leaves things as they were.
  claim every at, change in @changes {
    change.layout != if at == 0 { @first } else { @changes[at - 1].layout }
  }

pub fn History.new(take first: Layout) -> History {
  claim result.first.value == first and result.changes.is_empty()

  History { first: Frozen.of(first), changes: [] }
}

// What stood once this many of the changes had been made.
pub fn History.layout_after(self, count: Size) -> Frozen<Layout> {
  require count <= @changes.size

  if count == 0 { @first } else { @changes[count - 1].layout }
}

// A change stands from its very moment, so these are the ones that say what the layout is.
pub fn History.count_at_or_before(self, date: Date) -> Size {
  claim result <= @changes.size
  claim every at, change in @changes { (at < result) == (change.date <= date) }

  @changes.find_where(change => change.date > date) else @changes.size
}

// A change moves no soil until the date has gone past it, so these are the ones that say what the
// soil is.
pub fn History.count_before(self, date: Date) -> Size {
  claim result <= @changes.size
  claim every at, change in @changes { (at < result) == (change.date < date) }

  @changes.find_where(change => change.date >= date) else @changes.size
}

pub fn History.layout_at(self, date: Date) -> Frozen<Layout> {
  claim result == (@changes.last_where(change => change.date <= date)?.layout else @first)

  @layout_after(@count_at_or_before(date))
}

pub fn History.next_after(self, date: Date) -> read Change? {
  @changes.get(@count_at_or_before(date))
}

// Whether a change after one date, and by another, left every field in pasture.
pub fn History.goes_to_grass(self, from: Date, to: Date) -> Bool {
  @changes.any(change => from < change.date <= to and change.layout.is_all_pasture())
}

pub fn History.before(self, date: Date) -> History {
  claim result.first == @first and result.changes == @changes[..@count_before(date)]
  claim result.count_before(date) == @count_before(date)

  History { first: @first, changes: @changes[..@count_before(date)] }
}

// A change at the same moment as the last one takes its place, or cancels it.
pub fn History.record(edit self, date: Date, take layout: Layout) {
  proved require first_date <= date and date.tick < year_ticks
  proved require every change in @changes { change.date <= date }

  spec earlier = (old @changes)[..old @count_before(date)]
  claim @first == old @first and @layout_after(@changes.size).value == layout
  claim @changes == earlier or @changes == earlier + [Change { date, layout: Frozen.of(layout) }]

  if @changes.last()?.date == date { _ = @changes.pop() }
  if layout != @layout_after(@changes.size).value {
    @changes.push(Change { date, layout: Frozen.of(layout) })
  }
}

pub fn History.drop_after(edit self, date: Date) {
  claim @first == old @first and @changes == old @changes.filter(change => change.date <= date)

  @changes.truncate(@count_at_or_before(date))
}
