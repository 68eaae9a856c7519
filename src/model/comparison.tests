// Compares what the checker derives with the model railway, on made-up layouts.
import ../audit { Audit }
import ../control_table
import ../flank { Guard, Protection }
import ../layout
import ../samples { gap_lines, survey_of }
import ../surveys { Survey }
import ../walks { Step }
import ./flanks { Flank }
import ./made_up { all_batches, plain_batches }
import ./railway { Pass, Port, Railway, Run, Spot }
import ./tables { Row }
import ./trains

// A fork of a derived route, in the model's terms.
data Derived { run: Run, flank: List<Protection> }

fn Derived.guards(self) -> List<Guard> { @flank.map(protection => copy protection.guard) }

fn derive(model: Railway, survey: Survey) -> List<Derived> {
  survey.routes.flat_map(route => route.forks.map(fork => Derived {
    run: Run {
      entry: route.entry,
      exit: route.exit,
      route: passes(model, route.steps),
      overlap: passes(model, fork.overlap.steps),
    },
    flank: fork.flank,
  }))
}

fn passes(model: Railway, steps: [Step]) -> List<Pass> {
  steps.map(step => {
    part = Int(step.piece)
    joints = List.filled_by(model.parts[part].ports, number => model.joint(Port { part, number }))
    from = joints.find(step.move.from) else panic("a move starts on its piece")
    Pass { part, from, to: joints.find(step.move.to) else panic("a move ends on its piece") }
  })
}

fn flank_locks(guards: [Guard]) -> List<Text> {
  guards.filter_map(guard => if guard is :points(lock) { layout.lock_words([lock]) } else { none })
}

fn held_signals(guards: [Guard]) -> List<Text> {
  guards.filter_map(guard => if guard is :signal(name) { copy name } else { none })
}

fn for_each_railway(batch: Int, check: fn(Railway, Survey)) {
  for model in made_up.railways(batch) { check(model, survey_of(model.text())) }
}

test "the routes and overlaps are just those that trains take, however the points are set" {
  set_time_limit(180s)
  for_each_railway(each(0..all_batches), (model, survey) => {
    traffic = trains.traffic_on(model)
    runs = derive(model, survey).map(each => copy each.run)
    expect Set.of(runs) == Set.of(traffic.runs)
    expect runs.size == traffic.runs.size
  })
}

test "the gaps that are reported are just those that trains run into" {
  set_time_limit(180s)
  for_each_railway(each(0..all_batches), (model, survey) => {
    expect gap_lines(survey).sorted() == trains.traffic_on(model).gaps(model).keys().sorted()
  })
}

// Where a vehicle could set off from.
fn sources(model: Railway) -> List<Port> { model.signals.keys() + model.ways_in() }

fn can_hit(model: Railway, run: Run, starts: [Port], guards: [Guard]) -> Bool {
  flanks.can_hit_side(model, run, starts, flank_locks(guards), held_signals(guards))
}

// The points that the flank locks set so as to aim a vehicle head-on at the run.
fn aiming(model: Railway, derived: Derived) -> List<Int> {
  locks = flank_locks(derived.guards())
  model.links.keys().filter_map(leg => {
    lock = try model.lock(Pass { part: leg.part, from: 0, to: leg.number })
    is_set = leg.number > 0 and locks.has(lock)
    if is_set and flanks.aims_head_on(model, derived.run, leg) { leg.part } else { none }
  })
}

test "with its flank protection, nothing runs into a route's side, or else the layout has a gap" {
  for_each_railway(each(0..all_batches), (model, survey) => {
    for each in derive(model, survey) {
      is_open = each.guards().any(guard => guard is :nothing(_))
      is_hit = can_hit(model, each.run, sources(model), each.guards())

      // A group that's given up counts for nothing, even if its ends happen to stop a vehicle. Nor
      // does an end that turns it head-on, as it follows the lock on another end.
      expect is_hit == is_open
        or (is_open
          and not (flanks.groups_given_up(model, each.run).is_empty()
            and aiming(model, each).is_empty()))
      if is_open { expect survey.gaps.any(gap => gap is :open_flank(_, _, _)) }
    }
  })
}

// An end of a group may just be following the one that guards, so those are left to a later test.
test "no flank lock aims a vehicle head-on at the route or its overlap" {
  for_each_railway(each(0..all_batches), (model, survey) => {
    for each in derive(model, survey) {
      expect aiming(model, each).all(part => model.groups.has(part))
    }
  })
}

// This isn't so of an end of a group, since the route or another end may need the same lock.
test "without any one of its guards, a vehicle from there runs into a route's side" {
  for_each_railway(each(0..plain_batches), (model, survey) => {
    for each in derive(model, survey) {
      for guard in each.guards() {
        start = match guard {
          :signal(name) => model.signals.keys().filter(port => railway.signal_name(port) == name)
          :points(lock) => [Port { part: lock.points[1..].to_int() else panic("P3"), number: 0 }]
          :nothing(_) => continue
        }

        expect can_hit(model, each.run, start, each.guards().filter(other => other != guard))
        expect not can_hit(model, each.run, start, each.guards())
      }
    }
  })
}

test "the guards are just the nearest ones, and each is put down to the track that it protects" {
  for_each_railway(each(0..all_batches), (model, survey) => {
    for each in derive(model, survey) {
      var found = Flank {}
      for protection in each.flank {
        spot = Spot { part: protection.place.part.name, section: protection.place.section }
        match protection.guard {
          :signal(name) => found.holds[name] = spot
          :points(lock) => found.locks.increment((layout.lock_words([lock]), spot))
          :nothing(end) => found.open_ends[end] = spot
        }
      }

      expect found == flanks.of_run(model, each.run)
      expect each.flank.size == found.holds.size + found.locks.values().sum() + found.open_ends.size
    }
  })
}

fn audit_of(model: Railway, survey: Survey, take rows: List<Row>) -> Audit {
  text = tables.write_table(model, edit rows)
  audit.run(layout.parse(model.text()), survey, control_table.parse(text))
}

test "the model's table is clean, and without its bars, just those are reported" {
  set_time_limit(180s)
  var clean_count = 0
  for_each_railway(each(0..all_batches), (model, survey) => {
    rows = tables.complete_table(model, tables.duties(model))
    verdict = audit_of(model, survey, rows).verdict()
    expect verdict == if survey.gaps.is_empty() { :clean } else { :layout_incomplete }
    if verdict is :clean { clean_count += 1 }

    // If ways are cut short, one may be the start of another, and no row can choose between those.
    if survey.gaps.any(gap => gap is :short_overlap(_, :both_ways(_) | :clamped(_))) { return }

    without_bars = rows.map(row => Row {
      ..row,
      words: row.words.filter(words => not words.starts_with("bar ")),
    })

    unbarred = audit_of(model, survey, without_bars)
    expect unbarred.mistakes == [] and unbarred.entries.size == rows.size
    for row in rows {
      at = unbarred.entries.find_where(entry => entry.row.name == row.name)
        else panic("a row is lost")
      found = unbarred.omissions[at]
      expect found.unmet.is_empty()
      expect Set.of(found.unbarred.map(clash => "bar {clash.other}"))
        == Set.of(row.words.filter(words => words.starts_with("bar ")))
    }
  })

  expect clean_count >= 10  // Enough of the made-up layouts are complete.
}
