import ./fields { Fields }
import ./grid
import ./soil

test "the bare hillside is one great field, with wild ground all round it" {
  fields = Fields.survey(covers())
  expect fields.count() == 1
  expect fields.covers.count(cover => cover == :open) > cell_count * 3 / 4
  for cell, cover in fields.covers {
    expect cover == :wild or grid.Side.all.all(side => grid.neighbor(cell, side) is not none)
  }
}

test "the topsoil starts deeper than the plow runs, over plenty of chalk" {
  expect soils().all(it => it.topsoil > soil.plow_depth and it.firm_subsoil > 10 * meter)
}
