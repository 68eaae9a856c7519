// Pairs the rows of a control table with the routes that were derived.
import ./control_table { Row }
import ./layout { Layout, Lock }
import ./plans { Plan }
import ./routes { Fork, Route }

// A row with the plans that it has to be safe for: one for each fork that its locks leave open.
// A row can't lock facing points both ways, so there's always one, and no audit is vacuous.
pub data Entry { title: Text, row: Row, plans: List<Plan> } where not plans.is_empty()

// Something in a row that doesn't fit the layout or the rest of the table.
pub data Misfit { row: Text, line: Int, fault: Fault }

pub type Fault =
  | no_such_route(entry: Text, exit: Text, via: List<Lock>)
  | ambiguous(titles: List<Text>)
  | unknown(Kind, name: Text)

pub type Kind = section | points | signal | row

pub data Pairing { entries: List<Entry>, misfits: List<Misfit> }

pub fn pair(layout: Layout, all_routes: [Route], rows: [Row]) -> Pairing {
  claim every route in all_routes {
    any entry in result.entries { stands_for(entry, route) }
  }

  names = Names.of(layout, rows)
  index = index_by_ends(all_routes)
  var rows_of = List.filled(all_routes.size, List<Row>()), misfits = List<Misfit>()
  for row in rows {
    line = row.line else panic("only written rows are paired")
    var faults = names.unknown_in(row)
    match fitting(all_routes, index, row) {
      [] => faults.insert(0, :no_such_route(row.entry, row.exit, row.via))
      [at] => rows_of[at].push(row)
      several => faults.insert(0, :ambiguous(several.map(at => copy all_routes[at].title)))
    }

    for fault in take faults { misfits.push(Misfit { row: row.name, line, fault }) }
  }

  var entries = List<Entry>()
  for at, route in all_routes { entries.append(entries_of(route, rows_of[at])) }

  Pairing { entries, misfits }
}

// The positions of the routes that have each entry and exit.
type RouteIndex = Map<(Text, Text), List<Int>>

fn index_by_ends(all_routes: [Route]) -> RouteIndex {
  var index = RouteIndex()
  for at, route in all_routes { index.get_or_insert((route.entry, route.exit), []).push(at) }
  index
}

fn fitting(all_routes: [Route], index: RouteIndex, row: Row) -> List<Int> {
  candidates = index.get((row.entry, row.exit)) else return []
  candidates.filter(
    at => row.via.all(lock => all_routes[at].steps.any(step => step.move.lock == lock))
  )
}

// A route that nobody wrote a row for gets a blank one, so that all that it lacks is reported, as
// is every row that ought to bar it. That row's name has spaces in it, so it's never a written
// one's.
fn entries_of(route: Route, rows: [Row]) -> List<Entry> {
  claim any entry in result { stands_for(entry, route) }

  if not rows.is_empty() { return rows.map(row => entry_of(route, row)) }
  [entry_of(route, Row { name: route.title, entry: route.entry, exit: route.exit })]
}

fn entry_of(route: Route, row: Row) -> Entry {
  claim stands_for(result, route)

  open = route.forks.filter(fork => not closes(row, fork))
  Entry { title: route.title, row, plans: open.map(fork => plans.plan(route, fork)) }
}

pub spec fn stands_for(entry: Entry, route: Route) -> Bool {
  every fork in route.forks {
    closes(entry.row, fork) or any plan in entry.plans { plans.is_plan_for(plan, route, fork) }
  }
}

// The row locks facing points so that a train can't overrun this way.
fn closes(row: Row, fork: Fork) -> Bool {
  fork.overlap.steps.any(step => {
    step.is_facing and step.move.lock is some(lock) and row.has(:lock(lock.opposite()))
  })
}

// Everything that a row may name.
type Names { sections: Set<Text>, points: Set<Text>, signals: Set<Text>, rows: Set<Text> }

fn Names.of(layout: Layout, rows: [Row]) -> Names {
  Names {
    sections: Set.of(layout.pieces.map(piece => copy piece.section)),
    points: Set.of(layout.pieces.filter_map(piece => copy piece.moves[0].lock?.points)),
    signals: Set.of(layout.signals.map((_, signal) => copy signal.name)),
    rows: Set.of(rows.map(row => copy row.name)),
  }
}

fn Names.unknown_in(self, row: Row) -> List<Fault> {
  unknown(:section, row.clear, @sections)
    + unknown(:points, Set.of(row.locks.keys()), @points)
    + unknown(:signal, row.holds, @signals)
    + unknown(:row, row.bars, @rows)
}

fn unknown(kind: Kind, used: Set<Text>, known: Set<Text>) -> List<Fault> {
  used.difference(known).map(name => :unknown(kind, name))
}
