import ./helpers { puzzle_of }

test "a plain walk has none of the ideas" {
  expect of(puzzle_of("B=.H", 1, "RR")) == Review { spills: 1, route_patches: 1 }
}

test "a climb whose run-up is gritted later is fragile, and that patch is a brake" {
  found = of(puzzle_of("....... ...H... ^^^^^^^ ..#.B.H ....#.. ...=...", 4, "RDLUDRULL"))
  expect found.climbs == 1 and found.fragile_climbs == 1 and found.brakes == 2
}
