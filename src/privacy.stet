// Proves that the game is hidden from someone who hasn't been let in. Nothing runs this.
import calls { Edit }
import server/backend { Now, Tx, User }
import ../share/pairing { Matchup, Pairing, Side }
import ../share/status { Verdict }
import ./activity { Feed }
import ./board
import ./bouts
import ./changes
import ./fighters
import ./pairings
import ./planning
import ./playtests
import ./reports
import ./rows { ChangeNote, Profile, Remark, SheetCount, SheetSize }
import ./session
import ./state { State }

// Every export that reads or changes the game, with its arguments. Add a case for each new one:
// privacy.tests fails until `make` calls it, as `file.name(…)`.
pub type Call =
  | activity_page(Feed, Text)
  | grid
  | opponents(Int)
  | own_bouts
  | take_bout(Matchup)
  | put_bout_back(Pairing)
  | changes_of(Int)
  | post_change(Int, ChangeNote)
  | correct_change(Side, Edit<ChangeNote>)
  | roster
  | one_fighter(Int)
  | add_fighter(Profile)
  | update_fighter(Int, Edit<Profile>)
  | set_retired(Int, Bool)
  | pairing_record(Int, Int)
  | check_in(Side, Side, Verdict, Remark)
  | withdraw_report(Text)
  | plan(Bool)
  | preview_playtest(SheetCount, SheetSize, List<Int>)
  | start_playtest(SheetCount, SheetSize, List<Int>)
  | open_playtest
  | one_playtest(Int)
  | past_playtests
  | playtest_progress
  | own_sheet
  | join_sheet(Int, Int)
  | leave_sheet(Int)
  | end_playtest(Int)

// Whatever is saved and whatever they ask, they get the one refusal, so it can tell them nothing.
// Those who join by themselves have rank 0.
pub fn a_stranger_learns_nothing(
  user: User,
  edit db: State,
  edit tx: Tx,
  now: Now,
  call: Call,
) -> ProofOnly<Bool> fails nothing {
  proved require user.role <= 0 and tx.role <= 0
  claim result

  make(call, user, edit db, edit tx, now) catch e {
    calls.CallError(refusal) = e else return proof_only(false)
    return proof_only(identical(refusal, calls.forbidden("A team lead has to let you in first.")))
  }

  proof_only(false)
}

fn make(call: Call, user: User, edit db: State, edit tx: Tx, now: Now) {
  match call {
    :activity_page(feed, before) => _ = activity.page(user, db, feed, before)
    :grid => _ = board.grid(user, db)
    :opponents(fighter) => _ = board.opponents(user, db, fighter)
    :own_bouts => _ = bouts.mine(user, db)
    :take_bout(matchup) => bouts.take_on(edit db, edit tx, matchup)
    :put_bout_back(pairing) => bouts.put_back(edit db, edit tx, pairing)
    :changes_of(fighter) => _ = changes.of_fighter(user, db, fighter)
    :post_change(fighter, note) => _ = changes.post(edit db, edit tx, fighter, note)
    :correct_change(side, note) => _ = changes.correct(user, edit db, edit tx, side, note)
    :roster => _ = fighters.list(user, db)
    :one_fighter(id) => _ = fighters.one(user, db, id)
    :add_fighter(profile) => _ = fighters.add(edit db, edit tx, profile)
    :update_fighter(id, change) => _ = fighters.update(user, edit db, edit tx, id, change)
    :set_retired(id, is_retired) => fighters.set_retired(edit db, edit tx, id, is_retired)
    :pairing_record(a, b) => _ = pairings.record(user, db, a, b)
    :check_in(a, b, verdict, note) =>
      _ = reports.check_in(user, edit db, edit tx, a, b, verdict, note)
    :withdraw_report(id) => reports.withdraw(edit db, edit tx, id)
    :plan(wants_fewest) => _ = session.plan(user, db, now, wants_fewest)
    :preview_playtest(sheets, size, leave_out) =>
      _ = planning.preview(user, db, sheets, size, leave_out)
    :start_playtest(sheets, size, leave_out) =>
      _ = planning.start(user, edit db, edit tx, sheets, size, leave_out)
    :open_playtest => _ = playtests.current(user, db, now)
    :one_playtest(id) => _ = playtests.one(user, db, now, id)
    :past_playtests => _ = playtests.past(user, db)
    :playtest_progress => _ = playtests.progress(user, db)
    :own_sheet => _ = playtests.mine(user, db)
    :join_sheet(id, sheet) => playtests.join(edit db, edit tx, id, sheet)
    :leave_sheet(id) => playtests.leave(edit db, edit tx, id)
    :end_playtest(id) => playtests.end(edit db, edit tx, id)
  }
}
