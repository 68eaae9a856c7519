// Turns a route into the list of things that its row has to demand.
import ./control_table { Control }
import ./flank { Protection }
import ./routes { Fork, Route }
import ./walks { Part, Place, Step }

pub type Reason =
  | runs_over  // The train runs over the place.
  | forks      // The overlap forks there, so a lock the other way would choose another plan.
  | flank      // Something could run into the side of the place.

pub data Need { control: Control, place: Place, reason: Reason }

// A route with one fork of its overlap.
pub data Plan {
  entry: Text,
  exit: Text,
  route: Set<Text>,  // The sections up to the exit.
  track: Set<Text>,  // Those, and the overlap's.
  needs: List<Need>,
}

pub fn Plan.part_of(self, section: Text) -> Part {
  if @route.has(section) { :route } else { :overlap }
}

pub fn plan(route: Route, fork: Fork) -> Plan {
  claim is_plan_for(result, route, fork)

  overlap = fork.overlap.steps
  Plan {
    entry: route.entry,
    exit: route.exit,
    route: walks.sections(route.steps),
    track: walks.sections(route.steps).union(walks.sections(overlap)),
    needs: path_needs(route.steps, :route)
      + path_needs(overlap, :overlap)
      + flank_needs(fork.flank),
  }
}

// Nothing that was derived for the route and this fork is left out of the plan.
pub spec fn is_plan_for(plan: Plan, route: Route, fork: Fork) -> Bool {
  plan.entry == route.entry
    and plan.exit == route.exit
    and every step in route.steps { plan.route.has(step.section) and covers(plan, step) }
    and every step in fork.overlap.steps { covers(plan, step) }
    and every protection in fork.flank {
      match protection.guard {
        :signal(name) => demands(plan.needs, :hold(name))
        :points(lock) => demands(plan.needs, :lock(lock))
        :nothing(_) => true  // No row could help, so this is a gap in the layout.
      }
    }
}

spec fn demands(needs: [Need], control: Control) -> Bool {
  any need in needs { need.control == control }
}

spec fn covers(plan: Plan, step: Step) -> Bool {
  plan.track.has(step.section) and secures(plan.needs, step)
}

// The step's section has to be clear, and its points locked the way that it goes.
spec fn secures(needs: [Need], step: Step) -> Bool {
  demands(needs, :clear(step.section))
    and if step.move.lock is some(lock) { demands(needs, :lock(lock)) } else { true }
}

fn path_needs(steps: [Step], part: Part) -> List<Need> {
  claim every step in steps { secures(result, step) }

  var needs = List<Need>()
  for step in steps {
    place = Place { section: step.section, part }
    needs.push(Need { control: :clear(step.section), place, reason: :runs_over })
    if step.move.lock is some(lock) {
      reason: Reason = if step.is_facing and part is :overlap { :forks } else { :runs_over }
      needs.push(Need { control: :lock(lock), place, reason })
    }
  }

  needs
}

fn flank_needs(protections: [Protection]) -> List<Need> {
  protections.filter_map(protection => {
    control: Control = match protection.guard {
      :signal(name) => :hold(name)
      :points(lock) => :lock(lock)
      :nothing(_) => return none
    }

    Need { control, place: protection.place, reason: :flank }
  })
}
