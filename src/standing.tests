import ../share/pairing { Side }
import ../share/status { Verdict }
import ./testing/teams { aiko, bruno }

// Aiko against Bruno, at these versions.
fn at(low: Int, high: Int) -> Matchup {
  Matchup {
    low: Side { fighter: aiko, version: low },
    high: Side { fighter: bruno, version: high },
  }
}

fn on_day(day: Int) -> Moment { Moment.epoch() + 24h * day }

fn report(played: Matchup, verdict: Verdict, day: Int = 1) -> Report {
  Report { played, verdict, note: "", tester_id: "tom", saved_at: on_day(day) }
}

test "a pairing is fresh only at the versions that were played" {
  expect status_of(at(1, 1), []) is :never_tried
  expect status_of(at(2, 3), [report(at(2, 3), :sound)]) is :fresh
  expect status_of(each(at(3, 3), at(2, 4), at(3, 2)), [report(at(2, 3), :sound)]) is :outdated
}

test "one broken report outweighs any sound ones, before it or after" {
  (sound, broken) = (report(at(1, 1), :sound), report(at(1, 1), :broken))
  expect status_of(at(1, 1), [sound, broken, sound]) is :broken
}

test "a withdrawn report counts for nothing" {
  withdrawn = Report { ..report(at(1, 1), :broken), withdrawn_by: "tom" }
  standing = Standing.of(at(1, 1), [withdrawn])
  expect standing.status is :never_tried and standing.last_played is none
}

test "a broken pairing has a fix to confirm from its change until it's played again" {
  broken = report(at(1, 1), :broken)
  expect not Standing.of(at(1, 1), [broken]).has_fix_to_confirm
  expect Standing.of(at(2, 1), [broken]).has_fix_to_confirm
  expect not Standing.of(at(3, 1), [broken, report(at(2, 1), :sound)]).has_fix_to_confirm
}

test "a late report on old versions doesn't undo what was found on newer ones" {
  reports = [report(at(1, 1), :broken, day: 5), report(at(2, 1), :sound, day: 3)]
  standing = Standing.of(at(2, 1), reports)
  expect standing.status is :fresh and standing.last_played == on_day(5)
  expect not Standing.of(at(3, 1), reports).has_fix_to_confirm
}

test "a fix is only confirmed on versions that are no older for either fighter" {
  broken = report(at(2, 2), :broken)
  expect Standing.of(at(4, 4), [
    broken,
    report(each(at(3, 1), at(1, 3)), :sound),
  ]).has_fix_to_confirm
  expect not Standing.of(at(4, 4), [
    broken,
    report(each(at(3, 2), at(2, 3)), :sound),
  ]).has_fix_to_confirm
}

// The store lets one account make this many saves in a day.
const a_days_reports = 100_000

// Reports are never erased, and every look at the board works out each pairing's standing.
test "a flood of reports on one pairing doesn't stall the board" {
  reports = List.filled(a_days_reports, report(at(1, 1), :broken)) + [report(at(2, 1), :sound)]
  expect not Standing.of(at(3, 1), reports).has_fix_to_confirm
}

type EarlyVersion = Int where 1 <= it <= 3
data Said { low: EarlyVersion, high: EarlyVersion, verdict: Verdict }

test "repeating each report all day alters no standing, and doesn't stall the board" (
  said: [Said; 3],
  low: EarlyVersion,
  high: EarlyVersion,
) {
  once = said.map(it => report(at(it.low, it.high), it.verdict))
  all_day = once.flat_map(it => List.filled(a_days_reports, it))
  current = at(low + 2, high + 2)
  expect Standing.of(current, all_day) == Standing.of(current, once)
}

test "reports on every two of 300 versions don't stall the board" {
  versions = List.filled_by(300, i => i + 1)
  reports = versions.flat_map(low => versions.map(high => {
    report(at(low, high), if low + high == 600 { :sound } else { :broken })
  }))

  expect not Standing.of(at(301, 300), each(reports, reports.reversed())).has_fix_to_confirm
}
