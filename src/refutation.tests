import ./fixtures { folded, press }

fn ban(bend: Size, back: End, made: [Bool]) -> Ban {
  obstruction = Obstruction {
    severity: :collision,
    cause: :meets(:straight(0), :punch),
    phase: :bending,
    degrees: 45.0,
    first_bend: 1,
    last_bend: 2,
  }

  Ban { setup: Setup { bend, back }, when: Pattern { first: 1, made }, obstruction }
}

fn dead_end(made: [Bool], reasons: [Reason]) -> DeadEnd {
  DeadEnd { pattern: Pattern { first: 1, made }, reasons }
}

// Whichever of bends 1 and 2 is made first blocks the other.
fn deadlock() -> Refutation {
  Refutation {
    course: :forward,
    bans: [
      ban(2, :a, [true, false]),
      ban(2, :b, [true, false]),
      ban(1, :a, [false, true]),
      ban(1, :b, [false, true]),
    ],
    dead_ends: [
      dead_end([true, false], [:already_moved, :banned(0, 1)]),
      dead_end([false, true], [:banned(2, 3), :already_moved]),
      dead_end([false, false], [:leads_to(0), :leads_to(1)]),
    ],
    start: 2,
  }
}

test "two bends that block each other rule out any part that has them" {
  expect deadlock().is_complete(each(3, 50))
  expect not deadlock().is_complete(2)
}

test "evidence with a hole in it is rejected" {
  var damaged = deadlock()
  match each(0..7) {
    0 => damaged.bans[1].setup.back = :a
    1 => damaged.bans[0].when.made.push(true)
    2 => damaged.dead_ends[2].reasons[1] = :leads_to(0)
    3 => damaged.dead_ends[2].reasons[1] = :leads_to(2)
    4 => damaged.dead_ends[2].reasons[1] = :already_moved
    5 => damaged.dead_ends[0] = dead_end([true], [:already_moved])
    else => damaged.start = 0
  }

  expect not damaged.is_complete(4)
}

// Neither of bends 1 and 2 can be the last of them.
fn deadlock_from_the_end() -> Refutation {
  Refutation {
    ..deadlock(),
    course: :backward,
    dead_ends: [dead_end([true, true], [:banned(2, 3), :banned(0, 1)])],
    start: 0,
  }
}

test "evidence may run backward from the finished part, and can't have a hole either" {
  var evidence = deadlock_from_the_end()
  expect evidence.is_complete(4)

  match each(0..5) {
    0 => evidence.course = :forward
    1 => evidence.dead_ends[0].reasons[0] = :already_moved
    2 => evidence.dead_ends[0].reasons[0] = :leads_to(0)
    3 => evidence.bans[0].when.made = [false, false]
    else => evidence = Refutation { ..deadlock(), course: :backward }
  }

  expect not evidence.is_complete(4)
}

// The tall side of this channel hits the punch, once bend 0 is made.
const channel: Job = Job {
  part: folded([40.0, 30.0, 40.0, 30.0], [90.0, 90.0, 90.0]),
  machine: press(),
}

fn channel_ban() -> Ban {
  setup = Setup { bend: 1, back: :a }
  obstruction =
    stroke.obstruction(channel, [true, false, false], setup, :short) else panic("it collides")
  Ban { setup, when: Pattern { first: 0, made: [true, false] }, obstruction }
}

test "a ban is real for its own job, and not for one that clears" {
  expect channel_ban().is_real(channel)

  var shallow = channel
  shallow.part.straights[0] = 20.0
  expect not channel_ban().is_real(shallow)
}

test "a ban isn't real if it's made up, or leaves out a bend that it depends on" {
  var forged = channel_ban()
  match each(0..8) {
    0 => forged.obstruction.cause = :meets(:straight(0), :die)
    1 => forged.obstruction.cause = :meets(:straight(9), :punch)
    2 => forged.obstruction.degrees += 1.0
    3 => forged.setup.bend = 0
    4 => forged.when.made[0] = false
    5 => forged.when.made.append([false, false])
    6 => forged.when = Pattern { first: 1, made: [false] }
    else => {
      forged.when = Pattern { first: 1, made: [false] }
      forged.obstruction.first_bend = 1
    }
  }

  expect not forged.is_real(channel)
}

// With the bends outside its pattern flat, this collision does happen.
test "a ban can't rely on a bend outside its pattern being flat" {
  wall = fixtures.block("wall", 100.0, -50.0, 110.0, 300.0)
  job = Job { part: folded([30.0, 30.0, 90.0], [90.0, 90.0]), machine: press(frame: [wall]) }
  setup = Setup { bend: 0, back: :b }
  obstruction =
    stroke.obstruction(job, [false, false], setup, :short) else panic("it hits the wall")
  var claimed = Ban { setup, when: Pattern { first: 0, made: [false, false] }, obstruction }
  expect claimed.is_real(job)

  claimed.when.made = [false]
  claimed.obstruction.last_bend = each(0, 1)
  expect not claimed.is_real(job)
}

test "a close call is no ground for a ban" {
  job = Job { part: folded([30.0, 7.314], [90.0]), machine: press() }
  setup = Setup { bend: 0, back: :a }
  obstruction = stroke.obstruction(job, [false], setup, :short) else panic("the leg barely reaches")
  expect not Ban { setup, when: Pattern { first: 0, made: [false] }, obstruction }.is_real(job)
}
