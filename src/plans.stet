// Turns a route into the list of things that its row has to demand.
import ./control_table { Control }
import ./flank { Protection }
import ./layout { Lock, PieceId }
import ./routes { Fork, Route }
import ./walks { Part, Place, Step }

pub type Reason =
  | runs_over  // The train runs over the place.
  | forks      // The overlap forks there, so a lock the other way would choose another plan.
  | flank      // Something could run into the side of the place.

pub data Need { control: Control, place: Place, reason: Reason }

// A route with one fork of its overlap.
pub type Plan {
  pub readonly entry: Text,
  pub readonly exit: Text,
  pub readonly route: Set<Text>,  // The sections up to the exit.
  pub readonly track: Set<Text>,  // Those, and the overlap's.
  pub readonly needs: List<Need>,
  locks: Set<Lock>,
}
  claim are_locks_of(@locks, @needs)

spec fn are_locks_of(locks: Set<Lock>, needs: [Need]) -> Bool {
  opaque
  every lock: Lock { locks.has(lock) == demands(needs, :lock(lock)) }
}

// Whether the two need any points or group set opposite ways.
pub fn Plan.opposes(self, other: Plan) -> Bool {
  claim result == any one in @needs {
    any each in other.needs {
      one.control is :lock(x)
        and each.control is :lock(y)
        and x.points == y.points
        and x.position != y.position
    }
  }

  @locks.any(lock => other.locks.has(lock.opposite()))
}

pub fn Plan.part_of(self, section: Text) -> Part {
  claim (result is :route) == @route.has(section)

  if @route.has(section) { :route } else { :overlap }
}

pub spec fn share_a_route(all: [Plan]) -> Bool {
  opaque
  every one in all {
    every other in all {
      every section in one.route { other.route.has(section) }
    }
  }
}

pub fn plan(route: Route, fork: Fork) -> Plan {
  claim is_plan_for(result, route, fork)

  overlap = fork.overlap.steps
  needs = path_needs(route.steps, :route, forks_at: Set())
    + path_needs(overlap, :overlap, fork.overlap.forks_at)
    + flank_needs(fork.flank)

  Plan {
    entry: route.entry,
    exit: route.exit,
    route: walks.sections(route.steps),
    track: walks.sections(route.steps).union(walks.sections(overlap)),
    locks: locks_of(needs),
    needs,
  }
}

fn locks_of(needs: [Need]) -> Set<Lock> {
  claim are_locks_of(result, needs)

  Set.of(needs.filter_map(need => if need.control is :lock(lock) { copy lock } else { none }))
}

// The plan has just the track and the needs of the route and this fork.
pub spec fn is_plan_for(plan: Plan, route: Route, fork: Fork) -> Bool {
  plan.entry == route.entry
    and plan.exit == route.exit
    and every section: Text {
      plan.route.has(section) == runs_over_section(route.steps, section)
    }
    and every section: Text { plan.track.has(section) == takes_up(route, fork, section) }
    and every need: Need { plan.needs.has(need) == is_needed(route, fork, need) }
    and leaves_nothing_out(plan, route, fork)
}

pub spec fn runs_over_section(steps: [Step], section: Text) -> Bool {
  any step in steps { step.section == section }
}

pub spec fn takes_up(route: Route, fork: Fork, section: Text) -> Bool {
  runs_over_section(route.steps, section) or runs_over_section(fork.overlap.steps, section)
}

// Something in the route or this fork calls for the need, which names the track that causes it.
pub spec fn is_needed(route: Route, fork: Fork, need: Need) -> Bool {
  any step in route.steps { is_need_of_step(need, step, :route, false) }
    or any step in fork.overlap.steps {
      is_need_of_step(need, step, :overlap, fork.overlap.forks_at.has(step.piece))
    }
    or any protection in fork.flank { is_need_of_flank(need, protection) }
}

spec fn is_need_of_step(need: Need, step: Step, part: Part, is_choice: Bool) -> Bool {
  need.place.section == step.section and need.place.part == part and match need.control {
    :clear(section) => section == step.section and need.reason is :runs_over
    :lock(lock) => step.move.lock == lock
      and need.reason == if is_choice { :forks } else { :runs_over }
    :hold(_) => false
  }
}

spec fn is_need_of_flank(need: Need, protection: Protection) -> Bool {
  need.place == protection.place and need.reason is :flank and match need.control {
    :clear(_) => false
    :lock(lock) => protection.guard == :points(lock)
    :hold(signal) => protection.guard == :signal(signal)
  }
}

// Whatever the reasons that it gives, the plan demands all that was derived.
spec fn leaves_nothing_out(plan: Plan, route: Route, fork: Fork) -> Bool {
  every step in route.steps { plan.route.has(step.section) and covers(plan, step) }
    and every step in fork.overlap.steps { covers(plan, step) }
    and every protection in fork.flank {
      match protection.guard {
        :signal(name) => demands(plan.needs, :hold(name))
        :points(lock) => demands(plan.needs, :lock(lock))
        :nothing(_) => true  // No row could help, so this is a gap in the layout.
      }
    }
}

spec fn demands(needs: [Need], control: Control) -> Bool {
  any need in needs { need.control == control }
}

spec fn covers(plan: Plan, step: Step) -> Bool {
  plan.track.has(step.section) and secures(plan.needs, step)
}

// The step's section has to be clear, and its points locked the way that it goes.
spec fn secures(needs: [Need], step: Step) -> Bool {
  demands(needs, :clear(step.section))
    and if step.move.lock is some(lock) { demands(needs, :lock(lock)) } else { true }
}

fn path_needs(steps: [Step], part: Part, forks_at: Set<PieceId>) -> List<Need> {
  claim every step in steps { secures(result, step) }
  claim every need: Need {
    result.has(need)
      == any step in steps { is_need_of_step(need, step, part, forks_at.has(step.piece)) }
  }

  var needs = List<Need>()
  for step in steps {
    place = Place { section: step.section, part }
    needs.push(Need { control: :clear(step.section), place, reason: :runs_over })
    if step.move.lock is some(lock) {
      reason: Reason = if forks_at.has(step.piece) { :forks } else { :runs_over }
      needs.push(Need { control: :lock(lock), place, reason })
    }
  }

  needs
}

fn flank_needs(protections: [Protection]) -> List<Need> {
  claim every need: Need {
    result.has(need) == any each in protections { is_need_of_flank(need, each) }
  }

  protections.filter_map(protection => {
    control: Control = match protection.guard {
      :signal(name) => :hold(name)
      :points(lock) => :lock(lock)
      :nothing(_) => return none
    }

    Need { control, place: protection.place, reason: :flank }
  })
}
