// What the server saves, and the rules that every change has to follow. The game's tables are
// private to this module: access.stet reads them for the team, and edits.stet changes them.
part access
part edits
part facts
part rules

import calls
import unicode
import server/backend { User }
import server/members
import server/saved_state { Tx }
import server/store
import ../share/outcome { Outcome }
import ../share/pairing { Matchup, Pairing, Side, Version }
import ../share/status { Status, Verdict }
import ./roles { Role }
import ./rows {
  Bout, BoutIndexes, Change, ChangeIndexes, ChangeNote, Ending, Fighter, FighterIndexes, Lineup,
  Playtest, PlaytestIndexes, Profile, Remark, Report, ReportIndexes, UserName,
}
import ./standing { Standing }

pub type State {
  // By user id. Show these to others, and not email addresses.
  pub names: store.Table<Text, UserName> = store.Table(),

  // By id, which counts up from 1.
  fighters: store.Table<Int, Fighter, store.InMemory, FighterIndexes> = store.Table(),

  // By the fighter's id and the version that the change made.
  changes: store.Table<(Int, Int), Change, store.InMemory, ChangeIndexes> = store.Table(),

  // By id, which sorts after those of earlier reports.
  reports: store.Table<Text, Report, store.InMemory, ReportIndexes> = store.Table(),

  // By the tester's id and the pairing.
  bouts: store.Table<(Text, Int, Int), Bout, store.InMemory, BoutIndexes> = store.Table(),

  // By id, which counts up from 1.
  playtests: store.Table<Int, Playtest, store.InMemory, PlaytestIndexes> = store.Table(),

  // The number of the sheet that someone is on, by the playtest's id and their own.
  seats: store.Table<(Int, Text), Int> = store.Table(),
}

pub State is store.Tables

pub const database = saved_state.Database<State>.new()

// Users sign in with an email address that they've shown is theirs. Their session is in a cookie.
pub const store_options: saved_state.Options = saved_state.Options {
  members: members.Options {
    token_transport: :cookie,
    names: :confirmed_emails,
    top_role: Role.lead.rank(),  // so that a lead who leaves can be removed by another
  },
}

pub State is saved_state.Stored {
  keeps_members = true
  keeps_jobs = true
  staff_role = Role.lead.rank()  // The lowest rank for an export that takes `Staff`.

  // This runs after every change, and nothing is saved if a rule is broken. Each `proved require`
  // also shows that no mutation can break its rule.
  fn rules(before: State, after: State, edit tx: Tx) {
    // A new table won't compile until it's listed here, which is a reminder to give it a rule.
    State { names: _, fighters: _, changes: _, reports: _, bouts: _, playtests: _, seats: _ } =
      after

    tx.guard_rule("only a lead can set someone else's name", names_are_own(before, after, tx))

    kept_roster = tx.keeps_rule(
      "only a designer edits a fighter, and nobody erases one",
      roster_is_designed(before, after, tx),
    )
    proved require kept_roster

    kept_versions = tx.keeps_rule(
      "each change note, and nothing else, adds a version",
      versions_follow_notes(before, after),
    )
    proved require kept_versions

    kept_notes = tx.keeps_rule(
      "a designer posts in their own name, and can only reword it",
      notes_are_signed(before, after, tx),
    )
    proved require kept_notes

    kept_played = tx.keeps_rule(
      "nobody reports on a version that doesn't exist",
      played_versions_exist(before, after),
    )
    proved require kept_played

    kept_reports = tx.keeps_rule(
      "a tester reports in their own name, and it can only be withdrawn",
      reports_are_signed(before, after, tx),
    )
    proved require kept_reports

    kept_bouts = tx.keeps_rule(
      "a tester takes and puts back only their own bouts",
      bouts_are_own(before, after, tx),
    )
    proved require kept_bouts

    kept_bout_versions = tx.keeps_rule(
      "a bout is taken at versions that exist, and keeps them",
      bouts_keep_their_versions(before, after, tx),
    )
    proved require kept_bout_versions

    kept_playtests = tx.keeps_rule(
      "a designer starts a playtest, and can only end it",
      playtests_keep_their_bouts(before, after, tx),
    )
    proved require kept_playtests

    kept_seats = tx.keeps_rule(
      "a tester joins and leaves for themselves, and only the sheets of an open playtest",
      seats_are_own(before, after, tx),
    )
    proved require kept_seats
  }

  // The claims about the board rest on `is_valid`. Unlike the rules, these are also tested on the
  // rows that a new release starts with, such as those from a backup.
  fn invariants(before: State, after: State, edit checks: saved_state.Checks) {
    kept_reports = checks.keeps_rule(
      "every report is on versions that exist",
      played_versions_exist(before, after) and no_version_is_lost(before, after),
    )
    proved require kept_reports

    kept_notes = checks.keeps_rule(
      "every fighter's version has a note",
      latest_versions_have_notes(before, after),
    )
    proved require kept_notes

    // At a start `before` is empty, and the proof can't get from the rules above to every row.
    checks.guard_rule(
      "the rows that a release starts with are valid",
      before.fighters.size() > 0 or after.has_valid_rows(),
    )

    // So a report that was on real versions still is.
    prove if checks.have_passed() {
      every id: Int { after.version_now(id) >= before.version_now(id) }
    }

    proved require if before.is_valid() and checks.have_passed() { after.is_valid() }
  }
}
