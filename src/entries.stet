// Pairs the rows of a control table with the routes that were derived.
import ./control_table { Row }
import ./layout { Layout, Lock }
import ./plans { Plan, share_a_route }
import ./routes { Fork, Route }
import ./safety

// A row with the plans that it has to be safe for: one for each fork that its locks leave open.
// A row can't lock the points at a fork both ways, so there's always one, and no audit is vacuous.
pub type Entry { pub readonly title: Text, pub readonly row: Row, pub readonly plans: List<Plan> }
  where not plans.is_empty()
  claim share_a_route(@plans)

// Something in a row that doesn't fit the layout or the rest of the table, or that blocks the row.
pub data Mistake { row: Text, line: Int, fault: Fault }

pub type Fault =
  | no_such_route(entry: Text, exit: Text, via: List<Lock>)
  | ambiguous(titles: List<Text>)
  | unknown(Kind, name: Text)
  | locks_an_end(end: Text, group: Text)
  | locks_against(clamp: Lock)
  | holds_its_entry(signal: Text)
  | bars_itself

pub type Kind = section | points | signal | row

pub data Pairing { entries: List<Entry>, mistakes: List<Mistake> }

pub fn pair(layout: Layout, all_routes: [Route], rows: [Row]) -> Pairing {
  claim is_pairing_of(result.entries, all_routes, rows)
  claim every row in rows { is_accounted_for(row, all_routes, result.mistakes) }
  claim if result.mistakes.is_empty() { safety.none_blocks_itself(rows) }

  names = Names.of(layout, rows)
  index = index_by_ends(all_routes)
  Pairing {
    entries: all_entries(all_routes, index, rows),
    mistakes: rows.flat_map(row => mistakes_of(layout, row, all_routes, index, names)),
  }
}

// No row is dropped in silence: it's for one route, or else it's reported.
pub spec fn is_accounted_for(row: Row, all_routes: [Route], mistakes: [Mistake]) -> Bool {
  any at in 0..all_routes.size { is_row_for(row, all_routes, at) }
    or any mistake in mistakes { mistake.row == row.name }
}

fn mistakes_of(
  layout: Layout,
  row: Row,
  all_routes: [Route],
  index: RouteIndex,
  names: Names,
) -> List<Mistake> {
  proved require is_index_of(index, all_routes, all_routes.size)
  claim is_accounted_for(row, all_routes, result)
  claim if safety.blocks_itself(row) {
    any mistake in result { mistake.row == row.name }
  }

  line = row.line else panic("only written rows are paired")
  var faults = names.faults_in(layout, row)
  match fitting(all_routes, index, row) {
    [] => faults.insert(0, :no_such_route(row.entry, row.exit, names.reported_via(row)))
    [_] => {}
    several => faults.insert(0, :ambiguous(several.map(at => copy all_routes[at].title)))
  }

  if row.holds.has(row.entry) { faults.push(:holds_its_entry(row.entry)) }
  if row.bars.has(row.name) { faults.push(:bars_itself) }
  faults.map(fault => Mistake { row: row.name, line, fault })
}

fn all_entries(all_routes: [Route], index: RouteIndex, rows: [Row]) -> List<Entry> {
  proved require is_index_of(index, all_routes, all_routes.size)
  claim is_pairing_of(result, all_routes, rows)

  rows_of = rows_by_route(all_routes, index, rows)
  var entries = List<Entry>()
  for done, route in all_routes {
    invariant every at in 0..done {
      are_audited(rows_for(rows, all_routes, at), all_routes[at], entries)
    }

    invariant every entry in entries {
      any at in 0..done {
        comes_from(entry, all_routes[at], rows_for(rows, all_routes, at))
      }
    }

    entries.append(entries_of(route, rows_of[done]))
  }

  entries
}

fn rows_by_route(all_routes: [Route], index: RouteIndex, rows: [Row]) -> List<List<Row>> {
  proved require is_index_of(index, all_routes, all_routes.size)
  claim result.size == all_routes.size
  claim every at in 0..all_routes.size { identical(result[at], rows_for(rows, all_routes, at)) }

  var rows_of = List.filled(all_routes.size, List<Row>())
  for row in rows {
    invariant rows_of.size == all_routes.size

    if fitting(all_routes, index, row) is [at] { rows_of[at].push(row) }
  }

  rows_of
}

pub spec fn is_pairing_of(entries: [Entry], all_routes: [Route], rows: [Row]) -> Bool {
  every at in 0..all_routes.size {
    are_audited(rows_for(rows, all_routes, at), all_routes[at], entries)
  }
    and every entry in entries {
      any at in 0..all_routes.size {
        comes_from(entry, all_routes[at], rows_for(rows, all_routes, at))
      }
    }
}

// The route is audited, and so is each of the rows that the table gives for it.
spec fn are_audited(rows: [Row], route: Route, entries: [Entry]) -> Bool {
  any entry in entries { comes_from(entry, route, rows) } and every row in rows {
    any entry in entries { identical(entry.row, row) and stands_for(entry, route) }
  }
}

// The entry's row is one that the table gives for the route, or a blank one if there are none.
spec fn comes_from(entry: Entry, route: Route, rows: [Row]) -> Bool {
  stands_for(entry, route)
    and if rows.is_empty() {
      is_blank(entry.row, route)
    } else {
      any row in rows { identical(entry.row, row) }
    }
}

spec fn is_blank(row: Row, route: Route) -> Bool {
  row.name == route.title
    and row.line is none
    and row.clear.is_empty()
    and row.locks.is_empty()
    and row.holds.is_empty()
    and row.bars.is_empty()
}

spec fn rows_for(rows: [Row], all_routes: [Route], at: Int) -> [Row] {
  rows.filter(row => is_row_for(row, all_routes, at))
}

// The row fits the route at this position, and no other.
pub spec fn is_row_for(row: Row, all_routes: [Route], at: Int) -> Bool {
  opaque
  0 <= at < all_routes.size
    and fits(row, all_routes[at])
    and every other in 0..all_routes.size { other == at or not fits(row, all_routes[other]) }
}

// The route goes from the row's entry to its exit, by way of all the points after its `via`.
pub spec fn fits(row: Row, route: Route) -> Bool {
  row.entry == route.entry and row.exit == route.exit and every lock in row.via {
    any step in route.steps { step.move.lock == lock }
  }
}

// The positions of the routes that have each entry and exit.
type RouteIndex = Map<(Text, Text), List<Int>>

spec fn is_index_of(index: RouteIndex, all_routes: [Route], count: Int) -> Bool {
  0 <= count <= all_routes.size
    and every at in 0..count {
      index.get((all_routes[at].entry, all_routes[at].exit)) is some(positions)
        and positions.has(at)
    }
    and every ends, positions in index {
      is_rising(positions) and every at in positions {
        0 <= at < count and all_routes[at].entry == ends.0 and all_routes[at].exit == ends.1
      }
    }
}

spec fn is_rising(positions: [Int]) -> Bool {
  every i in 0..positions.size {
    every j in 0..i { positions[j] < positions[i] }
  }
}

fn index_by_ends(all_routes: [Route]) -> RouteIndex {
  claim is_index_of(result, all_routes, all_routes.size)

  var index = RouteIndex()
  for at, route in all_routes {
    invariant is_index_of(index, all_routes, at)

    index.get_or_insert((route.entry, route.exit), []).push(at)
  }

  index
}

fn fitting(all_routes: [Route], index: RouteIndex, row: Row) -> List<Int> {
  proved require is_index_of(index, all_routes, all_routes.size)
  claim every at: Int {
    result.has(at) == (0 <= at < all_routes.size and fits(row, all_routes[at]))
  }

  claim every at: Int {
    is_row_for(row, all_routes, at) == (result.size == 1 and result[0] == at)
  }

  candidates = index.get((row.entry, row.exit)) else return []
  candidates.filter(
    at => row.via.all(lock => all_routes[at].steps.any(step => step.move.lock == lock))
  )
}

// A route that nobody wrote a row for gets a blank one, so that all that it lacks is reported, as
// is every row that ought to bar it. That row's name has spaces in it, so it's never a written
// one's.
fn entries_of(route: Route, rows: [Row]) -> List<Entry> {
  claim are_audited(rows, route, result)
  claim every entry in result { comes_from(entry, route, rows) }
  claim result.size == max(rows.size, 1)

  if not rows.is_empty() { return rows.map(row => entry_of(route, row)) }
  [entry_of(route, Row { name: route.title, entry: route.entry, exit: route.exit })]
}

fn entry_of(route: Route, row: Row) -> Entry {
  claim identical(result.row, row) and stands_for(result, route)

  open = route.forks.filter(fork => not closes(row, fork))
  Entry { title: route.title, row, plans: open.map(fork => plans.plan(route, fork)) }
}

// The entry has a plan for each fork that its row leaves open, and no others.
pub spec fn stands_for(entry: Entry, route: Route) -> Bool {
  entry.title == route.title
    and every fork in route.forks {
      if leaves_open(entry.row, fork) {
        any plan in entry.plans { plans.is_plan_for(plan, route, fork) }
      }
    }
    and every plan in entry.plans {
      any fork in route.forks {
        leaves_open(entry.row, fork) and plans.is_plan_for(plan, route, fork)
      }
    }
}

// An overrunning train could go this way: wherever the overlap forks, the row either doesn't lock
// the points, or locks them for this way. It chooses nothing by other points, however they're
// locked.
pub spec fn leaves_open(row: Row, fork: Fork) -> Bool {
  every step in fork.overlap.steps {
    if fork.overlap.forks_at.has(step.piece)
        and step.move.lock is some(lock)
        and row.locks.get(lock.points) is some(set) {
      set == lock.position
    }
  }
}

// The row locks points where the overlap forks, so that a train can't overrun this way.
fn closes(row: Row, fork: Fork) -> Bool {
  claim result == not leaves_open(row, fork)

  fork.overlap.steps.any(step => {
    fork.overlap.forks_at.has(step.piece)
      and step.move.lock is some(lock)
      and row.has(:lock(lock.opposite()))
  })
}

// Everything that a row may name.
type Names {
  sections: Set<Text>,
  points: Set<Text>,  // Groups, and points that are in none.
  groups: Set<Text>,
  signals: Set<Text>,
  rows: Set<Text>,
}

fn Names.of(layout: Layout, rows: [Row]) -> Names {
  Names {
    sections: Set.of(layout.pieces.map(piece => copy piece.section)),
    points: Set.of(layout.pieces.filter_map(piece => piece.points_name())),
    groups: Set.of(layout.groups.values()),
    signals: Set.of(layout.signals.map((_, signal) => copy signal.name)),
    rows: Set.of(rows.map(row => copy row.name)),
  }
}

fn Names.faults_in(self, layout: Layout, row: Row) -> List<Fault> {
  unknown(:section, row.clear, @sections)
    + row.locks.filter_map((points, position) => @lock_fault(layout, Lock { points, position }))
    + unknown(:signal, row.holds, @signals)
    + unknown(:row, row.bars, @rows)
}

fn Names.lock_fault(self, layout: Layout, lock: Lock) -> Fault? {
  if layout.clamp_forbids(lock) { return :locks_against(lock.opposite()) }
  if @points.has(lock.points) { return none }
  group = layout.groups.get(lock.points) else return :unknown(:points, lock.points)
  :locks_an_end(lock.points, group)
}

// A row's `via` as the report gives it back. A group stands for several ends, so a row may well
// have it once for each, and every printed list gives a group once. Other points are never run over
// twice, so a repeat of those is the row's own, and is given back as it was written.
fn Names.reported_via(self, row: Row) -> List<Lock> {
  var locks = List<Lock>()
  for lock in row.via {
    if @groups.has(lock.points) { locks.push_unique(lock) } else { locks.push(lock) }
  }

  locks
}

fn unknown(kind: Kind, used: Set<Text>, known: Set<Text>) -> List<Fault> {
  used.difference(known).map(name => :unknown(kind, name))
}
