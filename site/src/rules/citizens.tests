test "one costume is three different celebrities to three different senses" {
  outfit = Outfit { head: :fire_sponge, back: :violet_frill, claws: :vent_stones }
  expect outfit.position(:color) == point(3, -2)
  expect outfit.position(:outline) == point(2, 0)
  expect outfit.position(:smell) == point(2, 3)
  expect Neighbor.polly.recognize(outfit) == :admiral
  expect Neighbor.otto.recognize(outfit) == :diva
  expect Neighbor.maureen.recognize(outfit) == :bishop
}

test "nobody is taken for a celebrity whom the neighbor has never met" {
  outfit = Outfit { head: :sea_lettuce, back: :kelp_cloak }
  expect Neighbor.pablo.recognize(outfit) == :taxman
  expect Neighbor.polly.recognize(outfit) == :you
}

test "distance is measured in a straight line" {
  // Counted in steps along the axes, the Duchess would be nearer to this spot than the Diva is.
  expect Neighbor.finn.closest_to(point(3, -5)) == :diva
}

test "a tie goes to the more famous" {
  expect Neighbor.otto.closest_to(point(4, 2)) == :admiral
  expect Neighbor.pablo.closest_to(point(-1, 2)) == :taxman
  expect Neighbor.pablo.closest_to(point(-1, 1)) == :you
}

test "the starting wardrobe can fool each neighbor in every way" {
  neighbor = each(Neighbor.all)
  var outfits: List<Outfit> = [Outfit {}]
  for piece in Piece.all.filter(piece => piece.is_starter) {
    outfits += outfits.filter(it => it.at(piece.slot) is none).map(it => it.wearing(piece))
  }

  expect outfits.size == 64
  for identity in neighbor.acquaintances() {
    expect outfits.any(outfit => neighbor.recognize(outfit) == identity)
  }
}
