// Playing the game by calls to the server, with no page. `Server.FILE.NAME(…)` makes the call that
// the page would. A client's `send` sends it and returns the result, or fails as it would on the
// page. `post_call` returns the whole reply.
import calls { Edit }
import server/scenarios { TestClient }
import ../../share/pairing { Side, Version }
import ../../share/status { Status, Verdict }
import ../bouts
import ../changes
import ../fighters
import ../pairings
import ../planning
import ../playtests
import ../reports { matchup_of }
import ../rows { ChangeNote, Profile, Remark, SheetCount, SheetSize }

// ## Fighters

// Returns the new fighter's id.
pub fn add_fighter(designer: TestClient, name: Str) -> Int {
  designer.send(Server.fighters.add(Profile { name, style: "" }))
}

pub fn change(designer: TestClient, fighter: Int, note: ChangeNote = "Faster jab") {
  _ = designer.send(Server.changes.post(fighter, note))
}

// The fighter as it is now.
pub fn latest(client: TestClient, fighter: Int) -> Side {
  Side { fighter, version: client.send(Server.fighters.one(fighter)).version }
}

pub fn rename(designer: TestClient, fighter: Int, was: Str, name: Str) {
  renaming = Edit.of(Profile { name: was, style: "" }, Profile { name, style: "" })
  _ = designer.send(Server.fighters.update(fighter, renaming))
}

// ## Reports and bouts

// Checks in on both fighters as they are now.
pub fn spar(tester: TestClient, a: Int, b: Int, verdict: Verdict = :sound, note: Remark = "") {
  _ = tester.send(Server.reports.check_in(latest(tester, a), latest(tester, b), verdict, note))
}

// Each side is a fighter and a version. Returns the report's id.
pub fn report_on(
  client: TestClient,
  a: (Int, Version),
  b: (Int, Version),
  verdict: Verdict = :sound,
) -> Text {
  (first, second) = (Side { fighter: a.0, version: a.1 }, Side { fighter: b.0, version: b.1 })
  _ = client.send(Server.reports.check_in(first, second, verdict, ""))
  copy client.send(Server.pairings.record(a.0, b.0)).reports[0].id
}

// The title of the pairing's newest report, and how the pairing stands.
pub fn title_and_status(tester: TestClient, a: Int, b: Int) -> (Text, Status) {
  record = tester.send(Server.pairings.record(a, b))
  (record.reports[0].title, record.standing.status)
}

// Takes it with both fighters as they are now.
pub fn take_bout(tester: TestClient, a: Int, b: Int) {
  tester.send(Server.bouts.take_on(matchup_of(latest(tester, a), latest(tester, b))))
}

// ## Playtests

pub fn start_playtest(
  client: TestClient,
  sheets: SheetCount = 2,
  size: SheetSize = 3,
  leave_out: List<Int> = [],
) -> Int {
  client.send(Server.planning.start(sheets, size, leave_out))
}

pub fn join_sheet_one(tester: TestClient, playtest: Int) {
  tester.send(Server.playtests.join(playtest, 1))
}

// The titles on each sheet of the open playtest.
pub fn open_sheets(client: TestClient) -> List<List<Text>>? {
  playtest = try client.send(Server.playtests.current())
  playtest.sheets.map(sheet => sheet.bouts.map(bout => copy bout.title))
}
