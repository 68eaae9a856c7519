// Audits a control table against a layout's routes, and gives the verdict.
import ./control_table { Row }
import ./entries { Entry, Misfit, is_pairing_of }
import ./layout { Layout }
import ./omissions { Omissions }
import ./routes { Gap, Survey }

pub data Audit {
  gaps: Set<Gap>,
  misfits: List<Misfit>,
  entries: List<Entry>,
  omissions: List<Omissions>,  // One for each entry.
}

pub type Verdict = clean | table_at_fault | layout_incomplete

pub fn run(layout: Layout, survey: Survey, rows: [Row]) -> Audit {
  claim (result.verdict() is :layout_incomplete) == not survey.gaps.is_empty()
  claim is_pairing_of(result.entries, survey.routes, rows)
  claim if result.verdict() is :clean { is_safe(result.entries) }

  pairing = entries.pair(layout, survey.routes, rows)
  found = omissions.find(pairing.entries)
  prove every at in 0..found.size {
    if found[at].is_empty() { omissions.lacks_nothing(pairing.entries, at) }
  } by {
    omissions.empty_means_complete(found[at], pairing.entries, at)
  }

  Audit { gaps: survey.gaps, misfits: pairing.misfits, entries: pairing.entries, omissions: found }
}

pub fn Audit.verdict(self) -> Verdict {
  if not @gaps.is_empty() { return :layout_incomplete }

  is_complete = @misfits.is_empty()
    and @entries.all(entry => entry.row.is_written())
    and @omissions.all(each => each.is_empty())
  if is_complete { :clean } else { :table_at_fault }
}

// Every route has a row that demands all that it needs, and bars all that conflict with it.
spec fn is_safe(all: [Entry]) -> Bool {
  every at in 0..all.size {
    all[at].row.is_written() and omissions.lacks_nothing(all, at)
  }
}
