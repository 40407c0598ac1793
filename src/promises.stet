// SPEC.md's rules about what one call does to the next, proved of the exports that the page calls.
// Nothing runs these. Each plays a short story on any saved rows, and claims that it ends well.
import server/backend { Tx, User }
import ../share/pairing { Matchup, Side }
import ../share/status { Status, Verdict }
import ./board { fighters_of }
import ./changes
import ./reports
import ./roles { Role }
import ./rows { ChangeNote, Remark }
import ./standing { Standing }
import ./state { State }

// After a change, the grid has the same pairings. Those that include the fighter are outdated,
// unless they were never tried, and every other is as it was.
pub fn a_change_outdates_exactly_its_pairings(
  viewer: User,
  edit db: State,
  edit designer: Tx,
  fighter: Int,
  note: ChangeNote,
) -> ProofOnly<Bool> {
  proved require db.is_valid() and db.version_now(fighter) > 0
  proved require viewer.role >= Role.tester.rank() and designer.role >= Role.designer.rank()
  claim succeeds and result

  spec earlier = db
  before = board.grid(viewer, db).standings
  _ = changes.post(edit db, edit designer, fighter, note)
  after = board.grid(viewer, db).standings
  proof compare_grids(earlier, before, db, after, fighter)
  proof_only(outdates_exactly(before, after, fighter))
}

spec fn outdates_exactly(before: [Standing], after: [Standing], changed: Int) -> Bool {
  has_each_pairing(after, before) and has_each_pairing(before, after) and every was in before {
    every is_now in after {
      if fighters_of(is_now) == fighters_of(was) { is_now.status == status_after(was, changed) }
    }
  }
}

proof fn compare_grids(
  earlier: State,
  before: [Standing],
  db: State,
  after: [Standing],
  changed: Int,
) {
  require earlier.is_valid() and db.is_one_change_after(earlier, changed)
  require board.is_whole_grid(earlier, before) and board.is_whole_grid(db, after)
  claim outdates_exactly(before, after, changed)

  prove every was in before {
    every is_now in after {
      if fighters_of(is_now) == fighters_of(was) { is_now.status == status_after(was, changed) }
    }
  } by {
    compare_standings(earlier, was, db, is_now, changed)
  }
}

proof fn compare_standings(
  earlier: State,
  was: Standing,
  db: State,
  is_now: Standing,
  changed: Int,
) {
  require earlier.is_valid() and db.is_one_change_after(earlier, changed)
  require earlier.bears_out(was)
    and db.bears_out(is_now)
    and fighters_of(is_now) == fighters_of(was)
  claim is_now.status == status_after(was, changed)
}

spec fn has_each_pairing(grid: [Standing], others: [Standing]) -> Bool {
  every other in others { grid.any(it => fighters_of(it) == fighters_of(other)) }
}

spec fn status_after(was: Standing, changed: Int) -> Status {
  (low, high) = fighters_of(was)
  if (low == changed or high == changed) and was.status != :never_tried {
    :outdated
  } else {
    was.status
  }
}

// A tester is shown a matchup, one of its fighters is changed, and then they check in, naming
// either fighter first. They aren't refused, and their verdict says nothing of the new version.
pub fn a_late_report_leaves_its_pairing_outdated(
  user: User,
  edit db: State,
  edit designer: Tx,
  edit tester: Tx,
  shown: Matchup,
  names_low_first: Bool,
  fighter: Int,
  note: ChangeNote,
  verdict: Verdict,
  remark: Remark,
) -> ProofOnly<Bool> {
  proved require db.is_valid() and db.is_current(shown)
  proved require fighter == shown.low.fighter or fighter == shown.high.fighter
  proved require min(user.role, tester.role) >= Role.tester.rank()
    and designer.role >= Role.designer.rank()
  claim succeeds and result

  _ = changes.post(edit db, edit designer, fighter, note)
  (a, b) = if names_low_first { (shown.low, shown.high) } else { (shown.high, shown.low) }
  spec latest = Matchup {
    low: Side { fighter: shown.low.fighter, version: db.version_now(shown.low.fighter) },
    high: Side { fighter: shown.high.fighter, version: db.version_now(shown.high.fighter) },
  }

  told = reports.check_in(user, edit db, edit tester, a, b, verdict, remark)
  prove db.status_at(latest) == :outdated
  grid = board.grid(user, db).standings
  proof_only(
    told == :outdated and every it in grid {
      if fighters_of(it) == (shown.low.fighter, shown.high.fighter) { it.status == :outdated }
    }
  )
}
