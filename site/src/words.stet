// What the page says about the marsh.
import ./rules/season { Evening, Piece, Refusal }

pub table piece_name(piece: Piece) -> Str {
  :reeds   => "Reeds"
  :water   => "Water"
  :pasture => "Pasture"
  :path    => "Path"
}

pub table piece_use(piece: Piece) -> Str {
  :reeds   => "Reeds have perches once they're ringed by reeds or water. Deeper ones have more."
  :water   => "Water keeps dry land away from a roost, and doubles the food of pasture beside it."
  :pasture => "Pasture within three steps of a roost feeds 80 birds, or 160 beside water."
  :path    => "A path from the gate to the edge of a roosting bed brings volunteers, who lay more tiles."
}

pub table refusal(reason: Refusal) -> Str {
  :season_over   => "The season is over."
  :out_of_tiles  => "Today's tiles are all laid. Watch the dusk, or undo one."
  :fixed         => "The oaks and the gate stay where they are."
  :already_there => "That's there already."
}

// Says what's holding the flock back.
pub fn advice(evening: Evening) -> Text {
  (food, perches) = (evening.food, evening.perches)
  if perches == 0 {
    return "Nowhere is safe. Ring a tile of reeds with reeds or water."
  }

  if food == 0 {
    return "There's nothing to eat. Lay pasture near the golden reeds."
  }

  if food > perches {
    return "There's food for {(food - perches).with_commas()} more. Deepen the reedbed."
  }

  if perches > food {
    return "There's room for {(perches - food).with_commas()} more. Add pasture."
  }

  "Food and perches are in balance. Grow both."
}

pub fn starlings(count: Int) -> Text {
  if count == 0 { "No starlings" } else { "{count.with_commas()} starlings" }
}
