// Looks for an order of the bends, depth first. Each obstruction depends on just a run of bends,
// so the search remembers its failures as patterns, and goes straight back past any choice that had
// no part in one. If it finds no order, those patterns are the evidence that there is none.
//
// A search learns slowly about what only goes wrong at the far end of its course, as when a tube
// closes on the punch. So one runs forward and one backward, and they take turns.
import ./part { Direction, End }
import ./refutation { Ban, Course, DeadEnd, Pattern, Reason, Refutation }
import ./stroke { Finding, Setup }
import ./work { Budget }

pub type Outcome = found(List<Setup>) | refuted(Refutation)

// `check` says what obstructs a setup, given the bends that are made. A search that uses up its
// budget has no outcome, and fails with `work.RanOut`.
pub fn search(
  directions: [Direction],
  edit budget: Budget,
  check: fn([Bool], Setup) -> Finding,
) -> Outcome {
  var searches = Course.all.map(course => Search { course, directions })
  loop {
    for edit state in searches {
      return state.take_turn(edit budget, check) catch TurnIsOver { .. } { continue }
    }
  }
}

type TurnIsOver {}

// Roughly the memory that's kept for a pattern, and for each reason of a dead end.
const pattern_bytes = 300
const reason_bytes = 30

type Search {
  course: Course,
  directions: [Direction],
  most_dead_ends: Int = 64,  // A turn ends once this many are known.
  made: List<Bool> = [],
  steps: List<Setup> = [],
  bans: List<Ban> = [],
  ban_index: Map<Setup, PatternIndex> = Map(),
  dead_ends: List<DeadEnd> = [],
  dead_end_index: PatternIndex = PatternIndex {},
}

// Starts the course again, with all that earlier turns learned.
fn Search.take_turn(
  edit self,
  edit budget: Budget,
  check: fn([Bool], Setup) -> Finding,
) -> Outcome {
  if @dead_ends.size >= @most_dead_ends { @most_dead_ends = 2 * @dead_ends.size }
  @made = List.filled(@directions.size, not @course.goal)
  @steps.clear()
  if @explore(edit budget, check) is some(start) {
    return :refuted(Refutation { course: @course, bans: @bans, dead_ends: @dead_ends, start })
  }

  :found(if @course is :forward { @steps } else { @steps.reversed() })
}

// Returns a dead end that the sheet fits now, or none once `steps` finishes the course.
fn Search.explore(edit self, edit budget: Budget, check: fn([Bool], Setup) -> Finding) -> Size? {
  if @dead_ends.size >= @most_dead_ends { fail TurnIsOver {} }

  var reasons: List<Reason?> =
    @made.map(is_made => if is_made == @course.goal { :already_moved } else { none })
  var bend = try @next_bend(Span { first: 0, end: @made.size }, reasons)
  loop {
    reason = try @attempt(bend, edit budget, check)
    if reason is :leads_to(id) and not @span_of(reason).has(bend) { return id }
    reasons[bend] = reason

    // Only the bends that this failure depends on can get around it.
    span = @involved(bend, reasons)
    bend = @next_bend(span, reasons) else return @add_dead_end(span, reasons, edit budget)
  }
}

// Chooses a bend that has no reason yet, and prefers one that leaves the same face up.
fn Search.next_bend(self, span: Span, reasons: [Reason?]) -> Size? {
  previous = @steps.last().map(step => @directions[step.bend])
  var choice: Size? = none
  for bend in span.first..span.end {
    if reasons[bend] is not none { continue }
    if previous is none or previous == @directions[bend] { return bend }
    if choice is none { choice = bend }
  }

  choice
}

// Moves this bend next. Returns why that fails, or none once `steps` finishes the course.
fn Search.attempt(
  edit self,
  bend: Size,
  edit budget: Budget,
  check: fn([Bool], Setup) -> Finding,
) -> Reason? {
  var after = copy @made
  after[bend] = @course.goal
  if @dead_end_index.find(after, edit budget) is some(id) { return :leads_to(id) }

  // Whichever the course, a stroke starts with its own bend flat.
  var before_stroke = copy @made
  before_stroke[bend] = false

  // The operator would rather not turn the sheet around. Either way gives the same shape.
  var setup = Setup { bend, back: @steps.last()?.back else End.a }
  if @find_ban(before_stroke, setup, edit budget, check) is some(first) {
    setup.back = setup.back.other()
    if @find_ban(before_stroke, setup, edit budget, check) is some(second) {
      return if setup.back is :b { :banned(first, second) } else { :banned(second, first) }
    }
  }

  @made[bend] = @course.goal
  @steps.push(setup)
  id = try @explore(edit budget, check)
  _ = @steps.pop()
  @made[bend] = not @course.goal
  :leads_to(id)
}

fn Search.find_ban(
  edit self,
  made: [Bool],
  setup: Setup,
  edit budget: Budget,
  check: fn([Bool], Setup) -> Finding,
) -> Size? {
  edit index = @ban_index.get_or_insert(setup, PatternIndex {})
  if index.find(made, edit budget) is some(id) { return id }

  finding = check(made, setup)
  budget.spend(finding.work)
  obstruction = try finding.found
  when = Span { first: obstruction.first_bend, end: obstruction.last_bend + 1 }.pattern(made)
  id = @bans.size
  index.add(when, id, edit budget)
  @bans.push(Ban { setup, when, obstruction })
  id
}

// The least run that has this bend, and all that the reasons for its own bends depend on.
fn Search.involved(self, bend: Size, reasons: [Reason?]) -> Span {
  var span = Span { first: bend, end: bend + 1 }
  loop {
    var wider = span
    for known in reasons[span.first..span.end] {
      if known is some(reason) and reason is not :already_moved {
        wider = wider.join(@span_of(reason))
      }
    }

    if wider == span { return span }
    span = wider
  }
}

fn Search.span_of(self, reason: Reason) -> Span {
  match reason {
    :already_moved => panic("a bend that's moved is never attempted")
    :banned(a_back, b_back) => Span.of(@bans[a_back].when).join(Span.of(@bans[b_back].when))
    :leads_to(id) => Span.of(@dead_ends[id].pattern)
  }
}

fn Search.add_dead_end(edit self, span: Span, reasons: [Reason?], edit budget: Budget) -> Size {
  pattern = span.pattern(@made)
  known = reasons[span.first..span.end].map(reason => reason else panic("every bend was tried"))
  budget.spend(known.size * reason_bytes * work.per_byte)
  id = @dead_ends.size
  @dead_end_index.add(pattern, id, edit budget)
  @dead_ends.push(DeadEnd { pattern, reasons: known })
  id
}

// The bends from `first` up to, but not including, `end`.
data Span { first: Size, end: Size }

fn Span.of(pattern: Pattern) -> Span { Span { first: pattern.first, end: pattern.end() } }

fn Span.has(self, bend: Size) -> Bool { @first <= bend < @end }

fn Span.join(self, other: Span) -> Span {
  Span { first: min(@first, other.first), end: max(@end, other.end) }
}

fn Span.pattern(self, made: [Bool]) -> Pattern {
  Pattern { first: @first, made: made[@first..@end] }
}

// Finds a pattern that a sheet fits, with one lookup for each span that any pattern has.
type PatternIndex { by_span: Map<Span, Map<List<Bool>, Size>> = Map() }

fn PatternIndex.add(edit self, pattern: Pattern, id: Size, edit budget: Budget) {
  budget.spend(pattern_bytes * work.per_byte)
  @by_span.get_or_insert(Span.of(pattern), Map()).put(pattern.made, id)
}

fn PatternIndex.find(self, made: [Bool], edit budget: Budget) -> Size? {
  for span, ids in @by_span {
    budget.spend(work.per_lookup)
    if ids.get(made[span.first..span.end]) is some(id) { return id }
  }

  none
}
