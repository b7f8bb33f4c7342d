// Old English field names, for the fields that new hedges make.

const stock: List<Text> = [
  "Upper Linch", "White Knap", "Starveacre", "Hanging Close", "Middle Linch", "Cuckoo Pen",
  "Peasecroft", "Long Acre", "Crooked Lands", "Nether Linch", "Coombe Piece", "Town Close",
  "Mill Furlong", "Flax Butts", "High Furlong", "Lark Rise", "Gore Acre", "Hungry Hill",
  "Small Gains", "Poppy Piece", "Rook Leys", "Barley Croft", "Shepherd's Piece", "Marl Pits",
  "Hare Warren", "Flinty Ground", "Candle Acre", "Thistle Down", "Pound Close", "Dew Pond Piece",
]

pub fn unused(count: Size, used: Set<Text>) -> List<Text> {
  claim result.size == count and every name in result { not used.has(name) }

  var found = List<Text>(), passed = copy used
  for _ in 0..count {
    invariant every name in used { passed.has(name) }

    name = first_unused(passed)
    passed.add(name)
    found.push(name)
  }

  found
}

fn first_unused(used: Set<Text>) -> Text {
  claim not used.has(result)

  if stock.first_where(name => not used.has(name)) is some(name) { return name }

  // Some parcels may have gone, so one that's left can have the next number.
  var number = used.size + 1
  while used.has("Parcel {number}") { number += 1 }
  "Parcel {number}"
}
