// How a pairing stands. That's never saved, but worked out from the reports and the fighters'
// versions, so a change has nothing to mark, and can't miss a pairing or mark a wrong one.
import ../share/pairing { Matchup }
import ../share/status { Status }
import ./rows { Report }

pub data Standing {
  matchup: Matchup,  // with both fighters as they are now
  status: Status,
  last_played: Moment?,      // at any versions
  has_fix_to_confirm: Bool,  // It's outdated, and was broken at the last versions that were played.
}

// `reports` may be in any order, and may include withdrawn ones and those on other pairings.
pub fn Standing.of(current: Matchup, reports: [Report]) -> Standing {
  claim result.matchup == current and result.status == status_of(current, reports)

  // The session list goes by `last_played`, so it has to be the time of the newest report.
  claim every report in reports {
    if counts_for(report, current) { result.last_played is some(last) and report.saved_at <= last }
  }

  claim if result.last_played is some(last) {
    reports.any(report => counts_for(report, current) and report.saved_at == last)
  }

  claim result.has_fix_to_confirm
    == (result.status is :outdated and reports.any(report => {
      report.withdrawn_by is none
        and report.played.pairing() == current.pairing()
        and report.verdict is :broken
        and is_the_last_word(report, reports)
    }))

  counted = reports.filter(report => counts_for(report, current))
  status = status_of(current, reports)
  Standing {
    matchup: current,
    status,
    last_played: counted.map(report => report.saved_at).max(),
    has_fix_to_confirm: status is :outdated and was_left_broken(counted),
  }
}

pub fn status_of(current: Matchup, reports: [Report]) -> Status {
  spec tried =
    reports.any(it => it.withdrawn_by is none and it.played.pairing() == current.pairing())
  spec played_now = reports.any(it => it.withdrawn_by is none and it.played == current)
  spec broken_now =
    reports.any(it => it.withdrawn_by is none and it.played == current and it.verdict is :broken)

  claim (result is :never_tried) == not tried
  claim (result is :outdated) == (tried and not played_now)
  claim (result is :broken) == broken_now

  // The harm would be to ship a pairing that looked fine.
  claim if result is :fresh { played_now and not broken_now }

  var status = Status.never_tried
  for report in reports {
    if not counts_for(report, current) { continue }
    if report.played == current {
      if report.verdict is :broken { return :broken }
      status = :fresh
    } else if status is :never_tried {
      status = :outdated
    }
  }

  status
}

fn counts_for(report: Report, current: Matchup) -> Bool {
  report.withdrawn_by is none and report.played.pairing() == current.pairing()
}

// This goes by versions and not by time, since a report on old versions can be saved late.
fn was_left_broken(reports: [Report]) -> Bool {
  proved require every a in reports {
    every b in reports { a.played.pairing() == b.played.pairing() }
  }

  claim result == reports.any(report => {
    report.verdict is :broken and every other in reports {
      other.played == report.played or not is_as_new(other.played, report.played)
    }
  })

  newest = newest_versions(reports)
  reports.any(report => report.verdict is :broken and newest.has(report.played))
}

// Leaves out each matchup that another is newer than. There's nearly always just one left, however
// many reports there are.
fn newest_versions(reports: [Report]) -> List<Matchup> {
  claim every it in result { reports.any(report => report.played == it) }
  claim every report in reports { result.any(it => is_as_new(it, report.played)) }
  claim every a in result {
    every b in result { a == b or not is_as_new(a, b) }
  }

  var newest = List<Matchup>()
  for report in reports {
    if newest.any(it => is_as_new(it, report.played)) { continue }
    newest.retain(it => not is_as_new(report.played, it))
    newest.push(report.played)
  }

  newest
}

pub fn is_as_new(a: Matchup, b: Matchup) -> Bool {
  a.low.version >= b.low.version and a.high.version >= b.high.version
}

// Whether every report on other versions of its pairing has an earlier one of either fighter.
spec fn is_the_last_word(report: Report, reports: [Report]) -> Bool {
  Matchup { low, high } = report.played
  every other in reports {
    if other.withdrawn_by is none and other.played.pairing() == report.played.pairing() {
      other.played == report.played
        or other.played.low.version < low.version
        or other.played.high.version < high.version
    }
  }
}
