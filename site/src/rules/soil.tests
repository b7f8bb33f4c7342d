test "a plow brings up subsoil only where the soil is thinner than it runs" {
  var deep = Soil { topsoil: 30_000, firm_subsoil: meter }
  var thin = Soil { topsoil: 20_000, firm_subsoil: meter }
  deep.loosen()
  thin.loosen()
  expect deep.loose_subsoil == 0 and thin.loose_subsoil == 5_000
}

test "a load has the same mix as the soil that it came from" {
  var soil = Soil { topsoil: 20_000, loose_subsoil: 5_000, firm_subsoil: meter }
  expect soil.lift(1_000) == Soil { topsoil: 800, loose_subsoil: 200 }
}

test "nothing can be lifted from bare rock" {
  var soil = Soil { topsoil: 0 }
  soil.loosen()
  expect soil.lift(1_000) == Soil { topsoil: 0 }
}
