// Finds what each row leaves out.
import ./conflicts { conflict_at }
import ./control_table { Control, Row }
import ./entries { Entry }
import ./footprints { Footprint }
import ./layout { Layout }
import ./plans { Need, Plan, share_a_route }
import ./walks { Part }

// A section that the row's route contests with that of the row named `other`.
pub data Clash { other: Text, section: Text, own_part: Part, other_part: Part }

pub data Omissions { unmet: Set<Need>, unbarred: Set<Clash> }

pub fn Omissions.is_empty(self) -> Bool { @unmet.is_empty() and @unbarred.is_empty() }

// Returns the omissions of each entry, in the same order.
pub fn find(layout: Layout, entries: [Entry]) -> List<Omissions> {
  claim result.size == entries.size
  claim every at in 0..entries.size { is_exact(result[at], layout, entries, at) }

  by_section = entries_by_section(entries)
  footprints = entries.map(entry => Footprint.of(entry.plans))
  List.filled_by(entries.size, at => omissions_of(layout, entries, at, by_section, footprints))
}

spec fn are_footprints_of(footprints: [Footprint], entries: [Entry]) -> Bool {
  footprints.size == entries.size
    and every at in 0..entries.size { identical(footprints[at].plans, entries[at].plans) }
}

fn omissions_of(
  layout: Layout,
  entries: [Entry],
  at: Int,
  by_section: EntriesBySection,
  footprints: [Footprint],
) -> Omissions {
  proved require 0 <= at < entries.size and lists_all(by_section, entries)
  proved require are_footprints_of(footprints, entries)
  claim is_exact(result, layout, entries, at)

  near = neighbors(footprints[at], by_section)
  Omissions {
    unmet: unmet_needs(layout, entries[at]),
    unbarred: unbarred_clashes(entries, footprints, at, near),
  }
}

pub proof fn empty_means_lacks_nothing(
  found: Omissions,
  layout: Layout,
  entries: [Entry],
  at: Int,
) {
  require is_exact(found, layout, entries, at)
  claim found.is_empty() == lacks_nothing(layout, entries, at)

  prove every other in 0..entries.size {
    are_apart(entries[at], entries[other])
      or any clash: Clash { clashes(entries[at], entries[other], clash) }
  } by {
    conflict_has_clash(entries[at], entries[other])
  }
}

// The row demands all that its route needs, and bars every other whose route conflicts with it.
pub spec fn lacks_nothing(layout: Layout, entries: [Entry], at: Int) -> Bool {
  0 <= at < entries.size
    and every plan in entries[at].plans {
      every need in plan.needs { is_met(layout, entries[at].row, need.control) }
    }
    and every other in 0..entries.size {
      other == at
        or entries[at].row.bars.has(entries[other].row.name)
        or are_apart(entries[at], entries[other])
    }
}

// The row demands it, or else it's a lock on points that are clamped that way.
spec fn is_met(layout: Layout, row: Row, control: Control) -> Bool {
  row.has(control) or (control is :lock(lock) and layout.clamps.get(lock.points) == lock.position)
}

spec fn are_apart(one: Entry, other: Entry) -> Bool {
  every a in one.plans {
    every b in other.plans {
      every section in a.track { not conflict_at(a, b, section) }
    }
  }
}

proof fn conflict_has_clash(one: Entry, other: Entry) {
  claim are_apart(one, other) or any clash: Clash { clashes(one, other, clash) }

  prove every a in one.plans {
    every b in other.plans {
      every section in a.track {
        if conflict_at(a, b, section) {
          clashes(one, other, clash_at(a, b, other.row.name, section))
        }
      }
    }
  }
}

// Every omission of the entry at this position is listed, and nothing else is.
pub spec fn is_exact(found: Omissions, layout: Layout, entries: [Entry], at: Int) -> Bool {
  0 <= at < entries.size
    and every need: Need { found.unmet.has(need) == is_unmet(layout, entries[at], need) }
    and every clash: Clash { found.unbarred.has(clash) == is_unbarred(entries, at, clash) }
}

spec fn is_unmet(layout: Layout, entry: Entry, need: Need) -> Bool {
  not is_met(layout, entry.row, need.control) and any plan in entry.plans { plan.needs.has(need) }
}

spec fn is_unbarred(entries: [Entry], at: Int, clash: Clash) -> Bool {
  any other in 0..entries.size { fails_to_bar(entries, at, other, clash) }
}

spec fn fails_to_bar(entries: [Entry], at: Int, other: Int, clash: Clash) -> Bool {
  0 <= at < entries.size
    and 0 <= other < entries.size
    and other != at
    and not entries[at].row.bars.has(entries[other].row.name)
    and clashes(entries[at], entries[other], clash)
}

spec fn clashes(entry: Entry, other: Entry, clash: Clash) -> Bool {
  any_clash(entry.plans, other.plans, other.row.name, clash)
}

spec fn any_clash(own: [Plan], other: [Plan], name: Text, clash: Clash) -> Bool {
  any a in own {
    any b in other { is_clash_of(a, b, name, clash) }
  }
}

spec fn is_clash_of(a: Plan, b: Plan, name: Text, clash: Clash) -> Bool {
  conflict_at(a, b, clash.section)
    and clash.other == name
    and clash.own_part == a.part_of(clash.section)
    and clash.other_part == b.part_of(clash.section)
}

fn unmet_needs(layout: Layout, entry: Entry) -> Set<Need> {
  claim every need: Need { result.has(need) == is_unmet(layout, entry, need) }

  var unmet = Set<Need>()
  for plan in entry.plans {
    for need in plan.needs {
      is_clamped = need.control is :lock(lock) and layout.is_clamped(lock)
      if not is_clamped and not entry.row.has(need.control) { unmet.add(need) }
    }
  }

  unmet
}

// For each section, the positions of the entries that need it. With this, a row is only compared
// with those that are near it.
type EntriesBySection = Map<Text, Set<Int>>

spec fn lists_all(by_section: EntriesBySection, entries: [Entry]) -> Bool {
  every at in 0..entries.size {
    every plan in entries[at].plans {
      every section in plan.track { lists(by_section, section, at) }
    }
  }
}

spec fn lists(by_section: EntriesBySection, section: Text, at: Int) -> Bool {
  by_section.has(section) and by_section[section].has(at)
}

fn entries_by_section(entries: [Entry]) -> EntriesBySection {
  claim lists_all(result, entries)

  var by_section = EntriesBySection()
  for at, entry in entries { index_entry(edit by_section, at, entry) }

  by_section
}

fn index_entry(edit by_section: EntriesBySection, at: Int, entry: Entry) {
  claim every plan in entry.plans {
    every section in plan.track { lists(by_section, section, at) }
  }

  claim every section: Text, other: Int {
    if lists(old by_section, section, other) { lists(by_section, section, other) }
  }

  for plan in entry.plans {
    for section in plan.track { by_section.get_or_insert(section, Set()).add(at) }
  }
}

fn neighbors(footprint: Footprint, by_section: EntriesBySection) -> List<Int> {
  claim every plan in footprint.plans {
    every section in plan.track {
      every other: Int {
        if lists(by_section, section, other) { result.has(other) }
      }
    }
  }

  Set.of(footprint.sections().flat_map(section => by_section[section].keys())).keys().sorted()
}

fn unbarred_clashes(
  entries: [Entry],
  footprints: [Footprint],
  at: Int,
  others: [Int],
) -> Set<Clash> {
  proved require are_footprints_of(footprints, entries)
  claim every clash: Clash {
    result.has(clash) == any other in others { fails_to_bar(entries, at, other, clash) }
  }

  var unbarred = Set<Clash>()
  for done, other in others {
    invariant every clash: Clash {
      unbarred.has(clash) == any each in others[..done] { fails_to_bar(entries, at, each, clash) }
    }

    if other != at and not entries[at].row.bars.has(entries[other].row.name) {
      unbarred.extend(clashes_between(footprints[at], footprints[other], entries[other].row.name))
    }
  }

  unbarred
}

fn clashes_between(own: Footprint, other: Footprint, name: Text) -> List<Clash> {
  proved require share_a_route(own.plans) and share_a_route(other.plans)
  claim every clash: Clash {
    result.has(clash) == any_clash(own.plans, other.plans, name, clash)
  }

  contests = own.contests(other)
  all = contests.map(each => Clash {
    other: name,
    section: each.section,
    own_part: each.own.part,
    other_part: each.other.part,
  })

  // A section is in the same part of each of a row's plans, so one clash stands for every pair.
  prove every a in own.plans {
    every b in other.plans {
      every each in contests {
        each.own.part == a.part_of(each.section) and each.other.part == b.part_of(each.section)
      }
    }
  }

  prove every clash: Clash {
    if any_clash(own.plans, other.plans, name, clash) {
      any each in contests {
        each.section == clash.section
          and each.own.part == clash.own_part
          and each.other.part == clash.other_part
      }
    }
  }

  all
}

spec fn clash_at(a: Plan, b: Plan, name: Text, section: Text) -> Clash {
  Clash { other: name, section, own_part: a.part_of(section), other_part: b.part_of(section) }
}
