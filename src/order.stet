// A bending order, and the check of its steps one by one. A search only chooses the setups. All
// else that the operator is told about a step is worked out here.
import ./gauge { Setting }
import ./job { Job }
import ./machine { BackGauge }
import ./motion { Rise }
import ./stroke { Obstruction, Setup }

pub data Step {
  setup: Setup,
  has_stop: Bool = false,
  setting: Setting? = none,  // In a gauged order, a step with none is scribed.
}

pub data Order {
  steps: List<Step>,
  is_gauged: Bool = false,
  is_cut_short: Bool = false,  // A search reached its limit, so a gauge may have a better order.
}

// A step that can't be offered, whether for a graze, a shallow bend or a missed margin.
pub data ObstructedStep { setup: Setup, obstruction: Obstruction }

pub fn Order.without_stops(setups: [Setup]) -> Order {
  Order { steps: setups.map(setup => Step { setup }) }
}

// Gives a stop to each step that doesn't clear with the full rise, whether or not that helps.
pub fn Order.with_needed_stops(job: Job, setups: [Setup]) -> Order {
  claim result.setups() == setups
  claim every at, step in result.steps {
    step.has_stop == (obstruction_at(job, setups, at, :full) is not none)
  }

  Order {
    steps: List.filled_by(setups.size, at => {
      Step { setup: setups[at], has_stop: obstruction_at(job, setups, at, :full) is not none }
    }),
  }
}

pub fn Order.with_settings(self, job: Job, back_gauge: BackGauge) -> Order {
  claim identical(result.setups(), @setups())

  setups = @setups()
  steps = List.filled_by(setups.size, at => {
    Step { ..@steps[at], setting: setting_at(job, back_gauge, setups, at) }
  })

  Order { steps, is_gauged: true, is_cut_short: @is_cut_short }
}

pub fn Order.setups(self) -> List<Setup> {
  claim result.size == @steps.size and every at, step in @steps { result[at] == step.setup }

  @steps.map(step => step.setup)
}

// The positions of the steps that end with a stop.
pub fn Order.stops(self) -> List<Size> {
  claim every at in result { at < @steps.size and @steps[at].has_stop }
  claim every at, step in @steps {
    if step.has_stop { result.has(at) }
  }

  var stops = List<Size>()
  for at, step in @steps {
    if step.has_stop { stops.push(at) }
  }

  stops
}

// The steps that have a stop, and don't clear even so.
pub fn Order.failed_stops(self, job: Job) -> List<ObstructedStep> {
  setups = @setups()
  @stops().filter_map(at => {
    ObstructedStep { setup: setups[at], obstruction: try obstruction_at(job, setups, at, :short) }
  })
}

// Whether the steps clear with their stops, and wouldn't without any one of them.
pub fn Order.is_clear(self, job: Job) -> Bool {
  claim if result {
    every at, step in @steps {
      step.has_stop == (obstruction_at(job, @setups(), at, :full) is not none)
        and if step.has_stop { obstruction_at(job, @setups(), at, :short) is none }
    }
  }

  setups = @setups()
  for at, step in @steps {
    needs_stop = obstruction_at(job, setups, at, :full) is not none
    if step.has_stop != needs_stop { return false }
    if needs_stop and obstruction_at(job, setups, at, :short) is not none { return false }
  }

  true
}

// The steps that don't clear if all have this rise.
pub fn obstructed_steps(job: Job, setups: [Setup], rise: Rise) -> List<ObstructedStep> {
  var obstructed = List<ObstructedStep>()
  for at, setup in setups {
    if obstruction_at(job, setups, at, rise) is some(obstruction) {
      obstructed.push(ObstructedStep { setup, obstruction })
    }
  }

  obstructed
}

// Checks one step, with the bends of the steps before it made.
pub fn obstruction_at(job: Job, setups: [Setup], at: Size, rise: Rise) -> Obstruction? {
  stroke.obstruction(job, made_before(setups, at, job.part.bends.size), setups[at], rise)
}

pub fn setting_at(job: Job, back_gauge: BackGauge, setups: [Setup], at: Size) -> Setting? {
  gauge.setting(job, back_gauge, made_before(setups, at, job.part.bends.size), setups[at]).found
}

fn made_before(setups: [Setup], at: Size, bend_count: Size) -> List<Bool> {
  require at <= setups.size

  claim result.size == bend_count and is_state_before(result, setups, at)

  List.filled_by(bend_count, bend => setups[..at].any(setup => setup.bend == bend))
}

pub spec fn is_state_before(made: [Bool], setups: [Setup], at: Size) -> Bool {
  at <= setups.size and every bend in 0..made.size {
    made[bend] == any earlier in 0..at { setups[earlier].bend == bend }
  }
}

// Whether the steps make each of a part's bends exactly once, and nothing else.
pub spec fn is_order(setups: [Setup], bend_count: Size) -> Bool {
  (every setup in setups { setup.bend < bend_count })
    and every bend in 0..bend_count { setups.count(setup => setup.bend == bend) == 1 }
}

pub fn makes_each_bend_once(setups: [Setup], bend_count: Size) -> Bool {
  for bend in 0..bend_count {
    if setups.count(setup => setup.bend == bend) != 1 { return false }
  }

  setups.all(setup => setup.bend < bend_count)
}

// Whether each step clears, with a stop or without.
pub spec fn can_follow(job: Job, setups: [Setup]) -> Bool {
  every at in 0..setups.size {
    obstruction_at(job, setups, at, :full) is none
      or obstruction_at(job, setups, at, :short) is none
  }
}
