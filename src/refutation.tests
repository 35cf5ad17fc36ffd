fn ban(bend: Size, back: End, made: [Bool]) -> Ban {
  obstruction = Obstruction {
    severity: :collision,
    cause: :meets(:straight(0), :punch),
    phase: :bending,
    degrees: 45.0,
    first_bend: 1,
    last_bend: 2,
  }

  Ban { setup: Setup { bend, back }, when: Pattern { first: 1, made }, obstruction }
}

fn dead_end(made: [Bool], reasons: [Reason]) -> DeadEnd {
  DeadEnd { pattern: Pattern { first: 1, made }, reasons }
}

// Whichever of bends 1 and 2 is made first blocks the other.
fn deadlock() -> Refutation {
  Refutation {
    bans: [
      ban(2, :a, [true, false]),
      ban(2, :b, [true, false]),
      ban(1, :a, [false, true]),
      ban(1, :b, [false, true]),
    ],
    dead_ends: [
      dead_end([true, false], [:already_made, :banned(0, 1)]),
      dead_end([false, true], [:banned(2, 3), :already_made]),
      dead_end([false, false], [:leads_to(0), :leads_to(1)]),
    ],
    start: 2,
  }
}

test "two bends that block each other rule out any part that has them" {
  expect deadlock().is_complete(each(3, 50))
  expect not deadlock().is_complete(2)
}

test "evidence with a hole in it is rejected" {
  var damaged = deadlock()
  match each(0..7) {
    0 => damaged.bans[1].setup.back = :a
    1 => damaged.bans[0].when.made.push(true)
    2 => damaged.dead_ends[2].reasons[1] = :leads_to(0)
    3 => damaged.dead_ends[2].reasons[1] = :leads_to(2)
    4 => damaged.dead_ends[2].reasons[1] = :already_made
    5 => damaged.dead_ends[0] = dead_end([true], [:already_made])
    else => damaged.start = 0
  }

  expect not damaged.is_complete(4)
}
