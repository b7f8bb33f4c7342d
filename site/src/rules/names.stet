// Old English field names, for the fields that new hedges make.

const stock: List<Text> = [
  "White Knap", "High Furlong", "Starveacre", "Upper Linch", "Middle Linch", "Hanging Close",
  "Cuckoo Pen", "Long Acre", "Nether Linch", "Crooked Lands", "Coombe Piece", "Mill Furlong",
  "Town Close", "Flax Butts", "Peasecroft", "Lark Rise", "Gore Acre", "Hungry Hill", "Small Gains",
  "Poppy Piece", "Rook Leys", "Barley Croft", "Shepherd's Piece", "Marl Pits",
]

pub fn first_unused(used: Set<Text>) -> Text {
  stock.first_where(name => not used.has(name)) else "Parcel {used.size + 1}"
}
