// What a clean verdict means for trains. It's stated of the table, the routes and the clamps alone,
// so that it doesn't depend on how the audit pairs rows with routes or lists omissions. None of
// this is ever run.
import ./control_table { Row }
import ./entries { Entry, fits, is_pairing_of, is_row_for, leaves_open }
import ./layout { Layout, Lock }
import ./omissions { lacks_nothing }
import ./plans { Need, is_needed, is_plan_for, runs_over_section, takes_up }
import ./routes { Fork, Route }
import ./walks { Step }

// A train that's sent by a row along a route, and that may overrun into a fork of its overlap.
data Train { row: Row, route: Route, fork: Fork }

pub spec fn keeps_trains_safe(layout: Layout, rows: [Row], routes: [Route]) -> Bool {
  opaque
  every route in routes {
    any row in rows { fits(row, route) }
  }
    and every train: Train {
      if can_run(train, rows, routes) { is_secured(layout, train) }
    }
    and every a: Train, b: Train {
      if can_run(a, rows, routes) and can_run(b, rows, routes) and fails_to_bar(a, b) {
        never_meet(a, b)
      }
    }
}

pub spec fn none_blocks_itself(rows: [Row]) -> Bool {
  every row in rows { not blocks_itself(row) }
}

// The row waits for its own signal to be at danger, or for its own route not to be set.
pub spec fn blocks_itself(row: Row) -> Bool { row.holds.has(row.entry) or row.bars.has(row.name) }

spec fn can_run(train: Train, rows: [Row], routes: [Route]) -> Bool {
  any row in rows { identical(row, train.row) }
    and any route in routes { identical(route, train.route) }
    and any fork in train.route.forks { identical(fork, train.fork) }
    and fits(train.row, train.route)
    and leaves_open(train.row, train.fork)
}

// The train finds its track clear and its points set, and every guard of its flank is in place.
spec fn is_secured(layout: Layout, train: Train) -> Bool {
  every step in train.route.steps { secures(layout, train.row, step) }
    and every step in train.fork.overlap.steps { secures(layout, train.row, step) }
    and every protection in train.fork.flank {
      match protection.guard {
        :signal(name) => train.row.holds.has(name)
        :points(lock) => stays(layout, train.row, lock)
        :nothing(_) => true  // This is a gap in the layout.
      }
    }
}

spec fn secures(layout: Layout, row: Row, step: Step) -> Bool {
  row.clear.has(step.section)
    and if step.move.lock is some(lock) { stays(layout, row, lock) } else { true }
}

// The points are locked or clamped in this position.
spec fn stays(layout: Layout, row: Row, lock: Lock) -> Bool {
  row.locks.get(lock.points) == lock.position or layout.clamps.get(lock.points) == lock.position
}

spec fn fails_to_bar(a: Train, b: Train) -> Bool {
  a.row.name != b.row.name and not a.row.bars.has(b.row.name)
}

// If they share a section, it's only in the overlap of one, and the other goes on from its exit.
spec fn never_meet(a: Train, b: Train) -> Bool {
  every section: Text {
    if takes_up(a.route, a.fork, section) and takes_up(b.route, b.fork, section) {
      (lends(a.route, b.route, section) or lends(b.route, a.route, section)) and points_agree(a, b)
    }
  }
}

spec fn lends(first: Route, onward: Route, section: Text) -> Bool {
  onward.entry == first.exit and not runs_over_section(first.steps, section)
}

spec fn points_agree(a: Train, b: Train) -> Bool {
  every one: Need, other: Need {
    if is_needed(a.route, a.fork, one)
        and is_needed(b.route, b.fork, other)
        and one.control is :lock(x)
        and other.control is :lock(y)
        and x.points == y.points {
      x.position == y.position
    }
  }
}

// Every entry has a written row, which demands all that it needs and bars all that conflict with
// it.
pub spec fn is_complete_table(layout: Layout, all: [Entry]) -> Bool {
  every at in 0..all.size { all[at].row.is_written() and lacks_nothing(layout, all, at) }
}

pub proof fn complete_table_is_safe(layout: Layout, all: [Entry], routes: [Route], rows: [Row]) {
  require is_pairing_of(all, routes, rows) and is_complete_table(layout, all)
  require every row in rows {
    any at in 0..routes.size { is_row_for(row, routes, at) }
  }

  claim keeps_trains_safe(layout, rows, routes)

  prove every at in 0..routes.size {
    any row in rows { fits(row, routes[at]) }
  } by {
    has_a_row(layout, all, routes, rows, at)
  }

  prove every train: Train {
    if can_run(train, rows, routes) { is_audited(train, all) }
  } by {
    has_an_entry(train, all, routes, rows)
  }

  prove every train: Train {
    if is_audited(train, all) { is_secured(layout, train) }
  } by {
    audited_is_secured(layout, train, all)
  }

  prove every a: Train, b: Train {
    if is_audited(a, all) and is_audited(b, all) and fails_to_bar(a, b) { never_meet(a, b) }
  } by {
    audited_never_meet(layout, a, b, all)
  }
}

spec fn is_audited(train: Train, all: [Entry]) -> Bool {
  opaque
  any entry in all {
    identical(entry.row, train.row)
      and any plan in entry.plans { is_plan_for(plan, train.route, train.fork) }
  }
}

proof fn has_a_row(layout: Layout, all: [Entry], routes: [Route], rows: [Row], at: Int) {
  require is_pairing_of(all, routes, rows)
    and is_complete_table(layout, all)
    and 0 <= at < routes.size
  claim any row in rows { fits(row, routes[at]) }
}

proof fn has_an_entry(train: Train, all: [Entry], routes: [Route], rows: [Row]) {
  require is_pairing_of(all, routes, rows) and can_run(train, rows, routes)
  require any at in 0..routes.size { is_row_for(train.row, routes, at) }
  claim is_audited(train, all)
}

proof fn audited_is_secured(layout: Layout, train: Train, all: [Entry]) {
  require is_complete_table(layout, all) and is_audited(train, all)
  claim is_secured(layout, train)
}

proof fn audited_never_meet(layout: Layout, a: Train, b: Train, all: [Entry]) {
  require is_complete_table(layout, all)
    and is_audited(a, all)
    and is_audited(b, all)
    and fails_to_bar(a, b)
  claim never_meet(a, b)
}
