test "each of a matter's first hundred decrees has a color of its own" {
  var colors = Set.of(["{unheard_color}"])
  for rank in 0..100 { expect colors.add(color(rank)) }
}
