// Why a collision stays, whatever is done to the bends that it doesn't depend on.
part of stroke

pub proof fn collision_stays(
  job: Job,
  made: [Bool],
  other: [Bool],
  setup: Setup,
  rise: Rise,
  found: Obstruction,
) {
  require runs_into(job, made, setup, rise, found), found.severity is :collision
  require sheet.agree(made, other, found.first_bend, found.last_bend)
  require obstruction(job, other, setup, rise) returns _

  claim if runs_into(job, other, setup, rise, found) returns does { does }
  claim obstruction(job, other, setup, rise)?.severity == :collision

  ours = Sheet(job.part, made, setup)
  theirs = Sheet(job.part, other, setup)
  same_answer(Stroke(job, setup, rise), check_for(found.cause, setup), ours, made, theirs, other)
}

spec fn Sheet.is_drawn(self, part: Part, made: [Bool], setup: Setup) -> Bool {
  Side { part, working: setup.bend, end: setup.back }.is_drawn(@back, made)
    and Side { part, working: setup.bend, end: setup.back.other() }.is_drawn(@front, made)
}

proof fn same_answer(
  stroke: Stroke,
  check: Check,
  ours: Sheet,
  made: [Bool],
  theirs: Sheet,
  other: [Bool],
) {
  require ours.is_drawn(stroke.job.part, made, stroke.setup),
    theirs.is_drawn(stroke.job.part, other, stroke.setup)
  require stroke.run(ours, check).found is some(found)
    and found.severity is :collision
    and found.depends_on(stroke.setup.bend)
    and sheet.agree(made, other, found.first_bend, found.last_bend)

  claim stroke.run(theirs, check) returns _
  claim identical(stroke.run(theirs, check), stroke.run(ours, check))

  unfold Stroke.run
  setup = stroke.setup
  match check {
    :seating => {}
    :leg(end) => {
      side = Side { part: stroke.job.part, working: setup.bend, end }
      if end == setup.back {
        same_leg(side, ours.back, made, theirs.back, other)
      } else {
        same_leg(side, ours.front, made, theirs.front, other)
      }
    }
    :machine(rank) => same_body(stroke, rank, ours, made, theirs, other)
    :pair(rank, nearer) => {
      same_body(stroke, rank, ours, made, theirs, other)
      same_body(stroke, nearer, ours, made, theirs, other)
    }
  }
}

proof fn same_body(
  stroke: Stroke,
  rank: Size,
  ours: Sheet,
  made: [Bool],
  theirs: Sheet,
  other: [Bool],
) {
  require ours.is_drawn(stroke.job.part, made, stroke.setup),
    theirs.is_drawn(stroke.job.part, other, stroke.setup)
  require ours.body(rank) is some(body)
    and sheet.agree(made, other, stroke.setup.bend, stroke.outermost_bend(body))

  claim identical(ours.body(rank), theirs.body(rank))

  Setup { bend, back } = stroke.setup
  if rank % 2 == 1 {
    side = Side { part: stroke.job.part, working: bend, end: back }
    sheet.ignores_outer_bends(side, ours.back, made, theirs.back, other, (rank - 1) / 2)
  } else if rank > 0 {
    side = Side { part: stroke.job.part, working: bend, end: back.other() }
    sheet.ignores_outer_bends(side, ours.front, made, theirs.front, other, (rank - 1) / 2)
  }
}

proof fn same_leg(side: Side, ours: Half, made: [Bool], theirs: Half, other: [Bool]) {
  require side.is_drawn(ours, made), side.is_drawn(theirs, other)
  require sheet.agree(made, other, side.working, ours.leg(:as_made).outermost_bend)
  require if ours.leg(:as_made).is_stopped_by_shallow_bend {
    sheet.agree(made, other, side.working, ours.leg(:as_flat).outermost_bend)
  }

  claim identical(ours.leg(:as_made), theirs.leg(:as_made))
  claim if ours.leg(:as_made).is_stopped_by_shallow_bend {
    identical(ours.leg(:as_flat), theirs.leg(:as_flat))
  }

  sheet.ignores_outer_bends(side, ours, made, theirs, other, ours.leg_end(:as_made))
  if ours.leg(:as_made).is_stopped_by_shallow_bend {
    sheet.ignores_outer_bends(side, ours, made, theirs, other, ours.leg_end(:as_flat))
  }
}
