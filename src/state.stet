// What the server saves, and the rules that every change has to follow. The game's tables are
// private to this module: access.stet reads them for the team, and edits.stet changes them.
part access
part edits

import calls
import unicode
import server/backend { User }
import server/members
import server/saved_state { Tx }
import server/store
import ../share/pairing { Matchup, Pairing, Side, Version }
import ../share/status { Verdict }
import ./roles { Role }
import ./rows {
  Bout, BoutIndexes, Change, ChangeIndexes, ChangeNote, Fighter, FighterIndexes, Profile, Remark,
  Report, ReportIndexes, UserName,
}
import ./standing { Standing }

pub type State {
  // By user id. Show these to others, and not email addresses.
  pub names: store.Table<Text, UserName> = store.Table(),

  // By id, which counts up from 1.
  fighters: store.Table<Int, Fighter, store.InMemory, FighterIndexes> = store.Table(),

  // By the fighter's id and the version that the change made.
  changes: store.Table<(Int, Int), Change, store.InMemory, ChangeIndexes> = store.Table(),

  // By id, which sorts after those of earlier reports.
  reports: store.Table<Text, Report, store.InMemory, ReportIndexes> = store.Table(),

  // By the tester's id and the pairing.
  bouts: store.Table<(Text, Int, Int), Bout, store.InMemory, BoutIndexes> = store.Table(),
}

pub State is store.Tables

pub const database = saved_state.Database<State>.new()

// Users sign in with an email address that they've shown is theirs. Their session is in a cookie.
pub const store_options: saved_state.Options = saved_state.Options {
  members: members.Options {
    token_transport: :cookie,
    names: :confirmed_emails,
    top_role: Role.lead.rank(),  // so that a lead who leaves can be removed by another
  },
}

pub State is saved_state.Stored {
  keeps_members = true
  keeps_jobs = true
  staff_role = Role.lead.rank()  // The lowest rank for an export that takes `Staff`.

  // This runs after every change, and nothing is saved if a rule is broken. Each `proved require`
  // also shows that no mutation can break its rule.
  fn rules(before: State, after: State, edit tx: Tx) {
    State { names, fighters, changes, reports, bouts } = after

    only_own_name = names.all_changes(before.names, (member_id, _, _) => member_id == tx.user_id)
    tx.guard_rule(
      "only a lead can set someone else's name",
      only_own_name or tx.role >= Role.lead.rank(),
    )

    roster_is_designed = fighters.all_changes(before.fighters, (_, _, fighter) => {
      tx.role >= Role.designer.rank() and fighter is not none
    })

    kept_roster =
      tx.keeps_rule("only a designer edits a fighter, and nobody erases one", roster_is_designed)
    proved require kept_roster

    versions_follow_notes = fighters.all_changes(before.fighters, (id, _, _) => {
      (was, is_now) = (before.version_of(id), after.version_of(id))
      is_now == was or (is_now == was + 1 and changes.has((id, is_now)))
    })
      and changes.all_changes(before.changes, ((id, version), old_change, _) => {
        old_change is not none or before.version_of(id) < version == after.version_of(id)
      })

    kept_versions =
      tx.keeps_rule("each change note, and nothing else, adds a version", versions_follow_notes)
    proved require kept_versions

    notes_are_signed = changes.all_changes(before.changes, (_, old_change, new_change) => {
      change = new_change else return false
      tx.role >= Role.designer.rank()
        and change.author_id == tx.user_id
        and change.author_id == (old_change?.author_id else tx.user_id)
        and change.posted_at == (old_change?.posted_at else tx.now)
    })

    kept_notes =
      tx.keeps_rule("a designer posts in their own name, and can only reword it", notes_are_signed)
    proved require kept_notes

    versions_exist =
      reports.all_new_values(before.reports, it => it.played, it => after.has_had(it))
    kept_versions_exist =
      tx.keeps_rule("nobody reports on a version that doesn't exist", versions_exist)
    proved require kept_versions_exist

    reports_are_signed = reports.all_changes(before.reports, (_, old_report, new_report) => {
      report = new_report else return false
      if old_report is some(was) { is_withdrawal(was, report, tx) } else { is_signed(report, tx) }
    })

    kept_reports = tx.keeps_rule(
      "a tester reports in their own name, and it can only be withdrawn",
      reports_are_signed,
    )
    proved require kept_reports

    only_own_bouts = bouts.all_changes(before.bouts, (key, _, _) => {
      key.0 == tx.user_id and tx.role >= Role.tester.rank()
    })

    kept_bouts = tx.keeps_rule("a tester takes and puts back only their own bouts", only_own_bouts)
    proved require kept_bouts
  }
}

// It's 0 for a fighter that doesn't exist.
fn State.version_of(self, fighter: Int) -> Int { @fighters.get(fighter)?.version else 0 }

// Whether both fighters have been at these versions.
fn State.has_had(self, matchup: Matchup) -> Bool {
  matchup.low.version <= @version_of(matchup.low.fighter)
    and matchup.high.version <= @version_of(matchup.high.fighter)
}

fn is_signed(report: Report, tx: Tx) -> Bool {
  tx.role >= Role.tester.rank()
    and report.tester_id == tx.user_id
    and report.saved_at == tx.now
    and report.withdrawn_by is none
}

fn is_withdrawal(was: Report, report: Report, tx: Tx) -> Bool {
  (was.tester_id == tx.user_id or tx.role >= Role.lead.rank())
    and was.withdrawn_by is none
    and report == Report { ..was, withdrawn_by: tx.user_id }
}
