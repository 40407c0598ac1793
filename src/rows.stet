// The rows that the server saves. A form shows the message that follows each `where`.
import unicode
import server/store
import ../share/pairing { Matchup, Version }
import ../share/sheets { max_sheet_size, max_sheets }
import ../share/status { Verdict }

pub type UserName = Text
  where not it.is_blank() and it.char_count() <= 100, "Enter a name of up to 100 characters."

// ## Fighters

pub type FighterName = Text
  where not unicode.trim(it).is_empty() and it.char_count() <= 30,
    "Enter a name of up to 30 characters."

pub type Style = Text where it.char_count() <= 40, "Keep the style to 40 characters."

pub data Profile { name: FighterName, style: Style }
pub data Fighter { profile: Profile, version: Version = 1, is_retired: Bool = false }
pub data FighterIndexes { name: store.Index<Text> }

pub FighterIndexes is store.Indexes<Int, Fighter> {
  fn add_keys(edit self, _id: Int, fighter: Fighter) {
    @name.add_unique(unicode.name_key(fighter.profile.name))
  }
}

// ## Changes

pub type ChangeNote = Text
  where not it.is_blank() and it.char_count() <= 2_000,
    "Say what changed, in up to 2,000 characters."

pub data Change { note: ChangeNote, author_id: Text, posted_at: Moment, is_corrected: Bool = false }

pub data ChangeIndexes { time: store.Index<Moment> }

pub ChangeIndexes is store.Indexes<(Int, Int), Change> {
  fn add_keys(edit self, _key: (Int, Int), change: Change) { @time.add(change.posted_at) }
}

// ## Reports

pub type Remark = Text where it.char_count() <= 2_000, "Keep it to 2,000 characters."

pub data Report {
  played: Matchup,
  verdict: Verdict,
  note: Remark,
  tester_id: Text,
  saved_at: Moment,
  withdrawn_by: Text? = none,  // a user's id
}

// `version` has each fighter and version that was played, and leaves out withdrawn reports.
pub data ReportIndexes { pairing: store.Index<(Int, Int)>, version: store.Index<(Int, Int)> }

pub ReportIndexes is store.Indexes<Text, Report> {
  fn add_keys(edit self, _id: Text, report: Report) {
    Matchup { low, high } = report.played
    @pairing.add((low.fighter, high.fighter))
    if report.withdrawn_by is not none { return }
    @version.add((low.fighter, low.version))
    if high != low { @version.add((high.fighter, high.version)) }
  }
}

// ## Bouts

// A bout that a tester has taken, and not yet checked in.
pub data Bout { matchup: Matchup, taken_at: Moment }
pub data BoutIndexes { pairing: store.Index<(Int, Int)> }

pub BoutIndexes is store.Indexes<(Text, Int, Int), Bout> {
  fn add_keys(edit self, key: (Text, Int, Int), _bout: Bout) { @pairing.add((key.1, key.2)) }
}

// ## Playtests

pub type SheetCount = Int where 1 <= it <= max_sheets, "Choose 1 to 12 sheets."
pub type SheetSize = Int where 1 <= it <= max_sheet_size, "Choose 1 to 30 bouts a sheet."

// `bouts` is in the order that they were chosen, and they're dealt to the sheets like cards.
// `left_out` has fighters' ids.
pub data Lineup { bouts: List<Matchup>, sheet_count: SheetCount, left_out: List<Int> = [] }
  where sheet_count <= bouts.size

// Sheets count from 1.
fn Lineup.sheet_at(self, position: Int) -> Int { position % @sheet_count + 1 }

pub fn Lineup.sheet_with(self, bout: Matchup) -> Int? { @sheet_at(try @bouts.find(bout)) }

pub fn Lineup.sheet(self, number: Int) -> List<Matchup> {
  claim every bout in result { @bouts.has(bout) }

  var dealt = List<Matchup>()
  for position, bout in @bouts {
    if @sheet_at(position) == number { dealt.push(bout) }
  }

  dealt
}

// `cutoff` is an id that sorts after those of just the reports that were saved before the end. A
// time wouldn't do, since two changes can share one, and a clock can be set back.
pub data Ending { ended_at: Moment, cutoff: Text }

pub data Playtest { lineup: Lineup, started_at: Moment, ending: Ending? = none }

// Every open playtest has the same unique key, so the store can't save a second one.
pub data PlaytestIndexes { open: store.Index<Int> }

pub const open_key = 0

pub PlaytestIndexes is store.Indexes<Int, Playtest> {
  fn add_keys(edit self, _id: Int, playtest: Playtest) {
    if playtest.ending is none { @open.add_unique(open_key) }
  }
}
