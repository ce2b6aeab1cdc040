import ./helpers { puzzle_of }

test "a plain walk has none of the ideas" {
  expect of(puzzle_of("B=.H", 1, "RR")) == Review { spills: 1, route_patches: 1 }
}

test "a climb whose run-up is gritted later is fragile, and that patch is a brake" {
  found = of(puzzle_of("....... ...H... ^^^^^^^ ..#.B.H ....#.. ...=...", 4, "RDLUDRULL"))
  expect found.climbs == 1 and found.fragile_climbs == 1 and found.brakes == 2
}

test "going down or across a slope isn't a climb, and nor is stepping onto a gritted one" {
  expect of(puzzle_of("B..>= ====H", 0, "R")).climbs == 1
  expect of(puzzle_of(each("B..<= ====H", "B..^= ====H"), 0, "R")).climbs == 0
  expect of(puzzle_of("B=>=H ...##", 3, "DRULRR")).climbs == 0
}

test "a patch isn't a brake if she'd have stopped there anyway" {
  expect of(puzzle_of("B..# =#=# ===H", 1, "RLRDD")).brakes == 0
}
