// The soil in one cell, and how much of it a plow moves.
// A unit of soil is a hundredth of a millimeter's depth, over a whole cell.
import ./grid { cell_count }

pub const millimeter = 100
pub const meter = 1000 * millimeter
pub const plow_depth = 250 * millimeter

// On level ground, a plow tosses this much of a cell's soil into the next cell.
pub const full_toss = 12 * millimeter

// Loosened soil rolls into a lower cell, by one unit for each 18 units of the drop, up to a limit.
const drop_per_roll = 18
const most_roll = 50 * millimeter

// `loose_subsoil` has been cut by the plow, and is mixed evenly with the topsoil. Under them both
// lies the `firm_subsoil`.
pub data Soil { topsoil: Size, loose_subsoil: Size = 0, firm_subsoil: Size = 0 }

pub type Soils = List<Soil> where it.size == cell_count

pub fn Soil.subsoil(self) -> Int { @loose_subsoil + @firm_subsoil }

// The depth of the mixed soil, in which crops take root.
pub fn Soil.depth(self) -> Int { @topsoil + @loose_subsoil }

pub fn Soil.height(self) -> Int { @topsoil + @loose_subsoil + @firm_subsoil }

// Where the soil has worn thinner than the plow runs, the plow brings up subsoil.
pub fn Soil.loosen(edit self) {
  claim @topsoil == old @topsoil and @subsoil() == old @subsoil()
  claim @depth() == max(old @depth(), min(plow_depth, old @height()))

  cut = (plow_depth - @depth()).clamp(0, @firm_subsoil)
  @firm_subsoil -= cut
  @loose_subsoil += cut
}

// Lifts out some of the mixed soil, with a fair share of each kind.
pub fn Soil.lift(edit self, wanted: Size) -> Soil {
  claim result.topsoil + @topsoil == old @topsoil
  claim result.subsoil() + @subsoil() == old @subsoil()
  claim result.height() == min(wanted, old @depth()) and result.firm_subsoil == 0
  claim @firm_subsoil == old @firm_subsoil

  // The load's share of subsoil is the cell's, to within a unit.
  claim (result.loose_subsoil * old @depth() - result.height() * old @loose_subsoil).abs()
    <= old @depth()

  amount = min(wanted, @depth())
  if amount == 0 { return Soil { topsoil: 0 } }
  loose_subsoil = amount * @loose_subsoil / @depth()
  topsoil = amount - loose_subsoil
  @topsoil -= topsoil
  @loose_subsoil -= loose_subsoil
  Soil { topsoil, loose_subsoil }
}

pub fn Soil.add(edit self, load: Soil) {
  claim @topsoil == old @topsoil + load.topsoil and @subsoil() == old @subsoil() + load.subsoil()
  claim @firm_subsoil == old @firm_subsoil

  @topsoil += load.topsoil
  @loose_subsoil += load.subsoil()
}

// How much of a full toss goes toward one side, or away from it if it's negative.
pub type Aim = Int where -full_toss <= it <= full_toss

// How much soil goes to a neighbor that's lower by `drop`. The more that crosses into the next
// cell, the farther the slice has moved.
pub fn amount_thrown(aim: Aim, drop: Int) -> Size {
  claim if drop <= 0 { result == max(aim, 0) }
  claim if drop >= millimeter { result > max(aim, 0) }
  claim result <= plow_depth / 4

  // An eighteenth of the drop is added to the toss, until the drop is 90 cm.
  claim if drop >= 0 { result == max(aim, 0) + min(drop, 900 * millimeter) / 18 }

  max(aim, 0) + (drop / drop_per_roll).clamp(0, most_roll)
}

pub proof fn steeper_ground_throws_no_less(aim: Aim, gentle: Int, steep: Int) {
  claim if gentle <= steep { amount_thrown(aim, gentle) <= amount_thrown(aim, steep) }
}
