import ./grid { cell_at }

// Lays a small drawing in the map's corner: "." is open, "#" is a hedge, and the rest is wild.
pub fn covers_of(drawing: [Str]) -> Covers {
  var covers = List.filled(cell_count, Cover.wild)
  for row, line in drawing {
    for column, mark in line.bytes {
      cell = cell_at(column, row) else panic("the drawing is too large")
      covers[cell] = if mark == '.' { :open } else if mark == '#' { :hedge } else { :wild }
    }
  }

  covers
}

fn field_at(fields: Fields, column: Int, row: Int) -> FieldId? {
  fields.field_of(try cell_at(column, row))
}

test "a diagonal hedge divides a field" {
  fields = Fields.survey(covers_of(["..#", ".#.", "#.."]))
  expect fields.count() == 2
  expect field_at(fields, 1, 0) == 0 and field_at(fields, 2, 1) == 1
  expect field_at(fields, 1, 1) is none
}

test "a gap in a hedge joins the fields on either side" {
  fields = Fields.survey(covers_of(["..#..", "..#..", "....."]))
  expect fields.count() == 1
  expect field_at(fields, 4, 0) == 0
}

test "a field doesn't wrap around the edge of the map" {
  var covers = covers_of(["", "."])
  covers[grid.columns - 1] = :open
  expect Fields.survey(covers).count() == 2
}

test "a map with no open ground has no fields" { expect Fields.survey(covers_of([])).count() == 0 }
