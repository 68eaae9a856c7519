// Compares two rows section by section, since there can be far more pairs of forks than sections.
import ./conflicts { conflict_at }
import ./plans { Plan }
import ./walks { Part }

// One plan's use of a section. `along` is how many of that plan's sections come before it.
pub data Use { plan: Int, along: Int, part: Part }

// For each section, the plans that take it up, in order.
type UsesBySection = Map<Text, List<Use>>

// A row's plans, and all the track that any of them takes up.
pub type Footprint { pub readonly plans: [Plan], uses: UsesBySection }
  claim are_uses_of(@uses, @plans, @plans.size)

// A section that two rows contest, and the first plans of theirs that do.
pub data Contest { section: Text, own: Use, other: Use }

pub fn Footprint.of(plans: [Plan]) -> Footprint {
  claim identical(result.plans, plans)

  var uses = UsesBySection()
  for at in 0..plans.size { add_uses(edit uses, plans, at) }

  Footprint { plans, uses }
}

fn add_uses(edit uses: UsesBySection, plans: [Plan], at: Int) {
  proved require 0 <= at < plans.size and are_uses_of(uses, plans, at)
  claim are_uses_of(uses, plans, at + 1)

  plan = plans[at]
  sections = plan.track.keys()
  for along, section in sections {
    invariant are_real(uses, plans)
    invariant every each: Text, other: Int {
      if lists(old uses, each, other) { lists(uses, each, other) }
    }

    invariant every each in sections[..along] { lists(uses, each, at) }

    uses.get_or_insert(section, []).push(Use { plan: at, along, part: plan.part_of(section) })
  }
}

// Each use is real, and none is left out for the first `count` plans.
spec fn are_uses_of(uses: UsesBySection, plans: [Plan], count: Int) -> Bool {
  are_real(uses, plans) and 0 <= count <= plans.size and every at in 0..count {
    every section in plans[at].track { lists(uses, section, at) }
  }
}

spec fn are_real(uses: UsesBySection, plans: [Plan]) -> Bool {
  every section, all in uses {
    every use in all { is_use_of(use, plans, section) }
  }
}

spec fn lists(uses: UsesBySection, section: Text, plan: Int) -> Bool {
  uses.has(section) and any use in uses[section] { use.plan == plan }
}

spec fn is_use_of(use: Use, plans: [Plan], section: Text) -> Bool {
  0 <= use.plan < plans.size
    and plans[use.plan].track.has(section)
    and (use.part is :route) == plans[use.plan].route.has(section)
}

pub fn Footprint.sections(self) -> List<Text> {
  claim every plan in @plans {
    every section in plan.track { result.has(section) }
  }

  @uses.keys()
}

// Gives each section once, in the order in which it would be met by comparing each of these plans
// in turn with each of the other's.
pub fn Footprint.contests(self, other: Footprint) -> List<Contest> {
  claim every contest in result { is_real(contest, @plans, other.plans) }
  claim every a in @plans {
    every b in other.plans {
      every section in a.track {
        if conflict_at(a, b, section) {
          any contest in result { contest.section == section }
        }
      }
    }
  }

  var all = @uses.filter_map((section, _) => @first_contest(other, section))
  all.sort_by(contest => (contest.own.plan, contest.other.plan, contest.own.along))
  all
}

pub spec fn is_real(contest: Contest, own: [Plan], other: [Plan]) -> Bool {
  is_use_of(contest.own, own, contest.section)
    and is_use_of(contest.other, other, contest.section)
    and conflict_at(own[contest.own.plan], other[contest.other.plan], contest.section)
}

// The first pair is the answer, unless one route is onward from the other.
fn Footprint.first_contest(self, other: Footprint, section: Text) -> Contest? {
  claim if result is some(contest) {
    contest.section == section and is_real(contest, @plans, other.plans)
  } else {
    every a in @plans {
      every b in other.plans { not conflict_at(a, b, section) }
    }
  }

  other_uses = try other.uses.get(section)
  own_uses = try @uses.get(section)
  for done, a in own_uses {
    invariant every x in own_uses[..done] {
      every y in other_uses {
        not conflict_at(@plans[x.plan], other.plans[y.plan], section)
      }
    }

    for b in other_uses {
      if conflicts.is_contested(@plans[a.plan], other.plans[b.plan], section) {
        return Contest { section, own: a, other: b }
      }
    }
  }

  none
}
