// Like a status, a bout's outcome is never saved, but worked out from the reports.
import ../share/outcome { Outcome }
import ../share/pairing { Matchup }
import ./rows { Ending }
import ./standing { is_as_new }
import ./state { State, Teammate }

// `ending` is that of the bout's playtest.
pub fn outcome_of(db: State, viewer: Teammate, bout: Matchup, ending: Ending?) -> Outcome {
  claim if succeeds { result == db.outcome_at(bout, ending) }

  // The harm would be to tick off a bout that nobody has played.
  claim if succeeds and result is :sound | :broken { db.any_report(it => it.played == bout) }

  counted = db.reports_on(viewer, bout.pairing()).filter(((id, report)) => {
    report.withdrawn_by is none and if ending is some(end) { id < end.cutoff } else { true }
  })

  if counted.any(((_, it)) => it.played == bout and it.verdict is :broken) { return :broken }
  if counted.any(((_, it)) => it.played == bout) { return :sound }
  if ending is not none { return :not_played }

  (low, high) = (db.fighter(viewer, bout.low.fighter), db.fighter(viewer, bout.high.fighter))
  is_overtaken = counted.any(((_, it)) => is_as_new(it.played, bout))
  if low.is_retired or high.is_retired or is_overtaken { :not_needed } else { :left }
}
