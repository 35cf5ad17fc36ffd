// The evidence that a part is impossible, and a check of it that's proved to miss no order.
import ./job { Job }
import ./part { End }
import ./stroke { Obstruction, Setup }

// Says which bends are made, for a run of neighboring bends that starts at `first`. The other
// bends may be either way.
pub data Pattern { first: Size, made: List<Bool> }

pub fn Pattern.end(self) -> Int { @first + @made.size }

// A setup that's obstructed whenever the sheet fits a pattern.
pub data Ban { setup: Setup, when: Pattern, obstruction: Obstruction }

// Whether this is a collision that the job really has, even with a stop, and the pattern has all
// the bends that it depends on.
pub fn Ban.is_real(self, job: Job) -> Bool {
  Obstruction { severity, first_bend, last_bend, .. } = @obstruction
  severity is :collision
    and @when.first <= first_bend
    and last_bend < @when.end() <= job.part.bends.size
    and stroke.runs_into(
      job,
      @when.flat_elsewhere(job.part.bends.size),
      @setup,
      :short,
      @obstruction,
    )
}

fn Pattern.flat_elsewhere(self, bend_count: Size) -> List<Bool> {
  List.filled_by(bend_count, bend => @made.get(bend - @first) == true)
}

// An argument runs forward from the flat sheet, making a bend with each move, or backward from the
// finished part, undoing one. `goal` is whether a bend is made after its move.
pub table Course | goal: Bool {
  forward        | true
  backward       | false
}

// Why moving a certain bend next doesn't help. The numbers are positions in a Refutation's lists.
pub type Reason = already_moved | banned(a_back: Size, b_back: Size) | leads_to(dead_end: Size)

// No sheet that fits this pattern gets to the end of the course, since one of the pattern's bends
// would have to be the next of them to be moved. There's a reason for each of those bends.
pub data DeadEnd { pattern: Pattern, reasons: List<Reason> }

// `start` is the dead end that the sheet fits before any move.
pub data Refutation { course: Course, bans: List<Ban>, dead_ends: List<DeadEnd>, start: Size }

// The bans that the argument rests on, the simplest first. A search may have met others.
pub fn Refutation.bans_in_use(self) -> List<Ban> {
  var used = Set<Size>(), seen = Set<Size>(), pending: List<Size> = [@start]
  while pending.pop() is some(id) {
    if seen.has(id) { continue }
    seen.add(id)
    for reason in @dead_ends[id].reasons {
      match reason {
        :already_moved => {}
        :banned(a_back, b_back) => used.extend([a_back, b_back])
        :leads_to(next) => pending.push(next)
      }
    }
  }

  used.map(id => @bans[id]).sorted_by(ban => (ban.when.made.size, ban.setup.bend))
}

pub spec fn fits(made: [Bool], pattern: Pattern) -> Bool {
  pattern.first + pattern.made.size <= made.size
    and every at in 0..pattern.made.size { made[pattern.first + at] == pattern.made[at] }
}

// Whether these steps finish the sheet, each making a new bend, with none of them banned.
pub spec fn gets_through(bans: [Ban], made: [Bool], steps: [Setup]) -> Bool {
  step = steps.first() else return every is_made in made { is_made }
  step.bend < made.size
    and not made[step.bend]
    and (every ban in bans { not (ban.setup == step and fits(made, ban.when)) })
    and gets_through(bans, made.with_item_at(step.bend, true), steps[1..])
}

// Checks the evidence, for a part with this many bends.
pub fn Refutation.is_complete(self, bend_count: Size) -> Bool {
  start = @dead_ends.get(@start) else return false
  start.pattern.end() <= bend_count
    and not start.pattern.made.has(@course.goal)
    and @dead_ends.all(dead_end => @justifies(dead_end))
}

// If the check passes, no order of the bends, in any orientations, avoids all the bans.
pub proof fn no_order_gets_through(refutation: Refutation, flat: List<Bool>, steps: [Setup]) {
  require refutation.is_complete(flat.size), not flat.has(true)

  claim not gets_through(refutation.bans, flat, steps)

  match refutation.course {
    :forward => stays_dead(refutation, refutation.start, flat, steps)
    :backward => if gets_through(refutation.bans, flat, steps) {
      comes_from_dead_end(refutation, flat, steps)
    }
  }
}

// A real ban's obstruction is there in every sheet that fits its pattern.
pub proof fn ban_holds(job: Job, ban: Ban, made: List<Bool>) {
  require ban.is_real(job), made.size == job.part.bends.size, fits(made, ban.when)
  require stroke.obstruction(job, made, ban.setup, :short) returns _

  claim if stroke.runs_into(job, made, ban.setup, :short, ban.obstruction) returns does { does }
  claim stroke.obstruction(job, made, ban.setup, :short)?.severity == :collision

  stroke.collision_stays(
    job,
    ban.when.flat_elsewhere(made.size),
    made,
    ban.setup,
    :short,
    ban.obstruction,
  )
}

fn Refutation.justifies(self, dead_end: DeadEnd) -> Bool {
  claim if result {
    dead_end.pattern.made.has(not @course.goal)
      and dead_end.reasons.size == dead_end.pattern.made.size
      and every at in 0..dead_end.reasons.size {
        @holds(dead_end.pattern, at, dead_end.reasons[at])
      }
  }

  pattern = dead_end.pattern
  if not pattern.made.has(not @course.goal) or dead_end.reasons.size != pattern.made.size {
    return false
  }

  for at, reason in dead_end.reasons {
    if not @holds(pattern, at, reason) { return false }
  }

  true
}

// Checks the reason for the pattern's bend at position `at`.
fn Refutation.holds(self, pattern: Pattern, at: Size, reason: Reason) -> Bool {
  require at < pattern.made.size

  bend = pattern.first + at
  match reason {
    :already_moved => pattern.made[at] == @course.goal
    :banned(a_back, b_back) =>
      @is_banned(a_back, pattern, bend, :a) and @is_banned(b_back, pattern, bend, :b)
    :leads_to(next) => @dead_ends.get(next) is some(dead_end)
      and implies(pattern, bend, @course.goal, dead_end.pattern)
  }
}

fn Refutation.is_banned(self, id: Size, pattern: Pattern, bend: Int, back: End) -> Bool {
  ban = @bans.get(id) else return false
  ban.setup.bend == bend and ban.setup.back == back and implies(pattern, bend, false, ban.when)
}

// Whether every sheet that fits `known` fits `wanted`, once `moved` is made or undone.
fn implies(known: Pattern, moved: Int, is_now_made: Bool, wanted: Pattern) -> Bool {
  claim result == follows(known, moved, is_now_made, wanted)

  if wanted.first < known.first or wanted.end() > known.end() { return false }
  for at, is_made in wanted.made {
    bend = wanted.first + at
    is_known_made = if bend == moved { is_now_made } else { known.made[bend - known.first] }
    if is_made != is_known_made { return false }
  }

  true
}

spec fn follows(known: Pattern, moved: Int, is_now_made: Bool, wanted: Pattern) -> Bool {
  known.first <= wanted.first
    and wanted.first + wanted.made.size <= known.first + known.made.size
    and every at in 0..wanted.made.size {
      wanted.made[at]
        == if wanted.first + at == moved {
          is_now_made
        } else {
          known.made[wanted.first + at - known.first]
        }
    }
}

// A step that isn't banned either leaves the dead end's bends alone, or leads to another dead end.
proof fn stays_dead(refutation: Refutation, id: Size, made: [Bool], steps: [Setup]) {
  require refutation.course is :forward
  require every dead_end in refutation.dead_ends { refutation.justifies(dead_end) }
  require id < refutation.dead_ends.size, fits(made, refutation.dead_ends[id].pattern)

  claim not gets_through(refutation.bans, made, steps)

  DeadEnd { pattern, reasons } = refutation.dead_ends[id]
  step = steps.first() else return
  if step.bend >= made.size or made[step.bend] { return }

  next_made = made.with_item_at(step.bend, true)
  if step.bend < pattern.first or step.bend >= pattern.end() {
    stays_dead(refutation, id, next_made, steps[1..])
  } else if reasons[step.bend - pattern.first] is :leads_to(next) {
    stays_dead(refutation, next, next_made, steps[1..])
  }
}

// The finished part fits a dead end, and a step that isn't banned only gets to one from another.
proof fn comes_from_dead_end(refutation: Refutation, made: [Bool], steps: [Setup]) {
  require refutation.course is :backward, refutation.is_complete(made.size)
  require gets_through(refutation.bans, made, steps)
  decreases steps.size

  claim any dead_end in refutation.dead_ends { fits(made, dead_end.pattern) }

  step = steps.first() else {
    prove fits(made, refutation.dead_ends[refutation.start].pattern)
    return
  }

  comes_from_dead_end(refutation, made.with_item_at(step.bend, true), steps[1..])
}
