// A plain board for model.tests, written from NOTES.md. It shares no code with the server, and
// never compares versions: a change puts a tick on each slip of paper that has its fighter.
import ../share/outcome { Outcome }
import ../share/pairing { Side }
import ../share/status { Status, Verdict }

pub table Person | shown_as: Str {
  tom            | "tom"
  noor           | "noor"
  dee            | "dee"
  admin          | "Team lead"
}

// Two fighters' ids, with the lower first.
pub type Square = (Int, Int)

// What someone was shown, with a fighter's id in `ticks` for each change to them since.
pub data Slip { person: Person, a: Side, b: Side, ticks: List<Int> = [] }

pub fn Slip.square(self) -> Square { (min(@a.fighter, @b.fighter), max(@a.fighter, @b.fighter)) }
fn Slip.ticks_for(self, fighter: Int) -> Int { @ticks.count(it => it == fighter) }

fn Slip.tick(edit self, fighter: Int) {
  if fighter == @a.fighter or fighter == @b.fighter { @ticks.push(fighter) }
}

// Whether this was shown after a change that the other missed, and missed none that the other had.
fn Slip.supersedes(self, other: Slip) -> Bool {
  @ticks.size < other.ticks.size and @ticks.all(it => @ticks_for(it) <= other.ticks_for(it))
}

// A slip that has been stuck on its square.
pub data Note { id: Text, slip: Slip, verdict: Verdict, time: Int, is_withdrawn: Bool = false }

pub data Bout { slip: Slip, time: Int }

// A playtest is a row of clipboards, whose slips get ticks like any other.
pub data Clipboards {
  sheets: List<List<Slip>>,
  left_out: List<Int>,
  seats: Map<Person, Int> = Map(),
  notes_at_end: Int? = none,  // how many were on the board when it ended
}

pub data Whiteboard {
  size: Int,
  time: Int = 0,  // in seconds
  retired: Set<Int> = Set(),
  forms: List<Slip> = [],  // those that are open, and not yet saved
  notes: List<Note> = [],
  bouts: List<Bout> = [],
  playtests: List<Clipboards> = [],
  to_leave_out: Set<Int> = Set(),  // on the planning form
}

pub fn Whiteboard.post(edit self, fighter: Int) {
  for edit form in @forms { form.tick(fighter) }
  for edit note in @notes { note.slip.tick(fighter) }
  for edit bout in @bouts { bout.slip.tick(fighter) }
  for edit playtest in @playtests {
    for edit sheet in playtest.sheets {
      for edit slip in sheet { slip.tick(fighter) }
    }
  }
}

pub fn Whiteboard.save(edit self, id: Text, slip: Slip, verdict: Verdict) {
  @put_back(slip.person, slip.square())
  @notes.push(Note { id, slip, verdict, time: @time })
}

pub fn Whiteboard.take_bout(edit self, slip: Slip) {
  if not @is_playing(slip.person, slip.square()) { @bouts.push(Bout { slip, time: @time }) }
}

pub fn Whiteboard.put_back(edit self, person: Person, square: Square) {
  @bouts.retain(bout => (bout.slip.person, bout.slip.square()) != (person, square))
}

// Gives the oldest first.
pub fn Whiteboard.taken_by(self, person: Person) -> List<Slip> {
  @bouts.map(bout => copy bout.slip).filter(slip => slip.person == person)
}

pub fn Whiteboard.is_playing(self, person: Person, square: Square) -> Bool {
  @taken_by(person).any(slip => slip.square() == square)
}

// Those whom the others see on a square.
pub fn Whiteboard.seen_playing(self, square: Square) -> List<Person> {
  @bouts
    .filter(it => it.slip.square() == square and it.slip.ticks.is_empty())
    .filter(it => @time - it.time < 12 * 60 * 60)
    .map(it => it.slip.person)
}

pub fn Whiteboard.fighters(self) -> List<Int> {
  List.filled_by(@size, i => i + 1).filter(fighter => not @retired.has(fighter))
}

pub fn Whiteboard.squares(self) -> List<Square> {
  @fighters().flat_map(a => @fighters().filter(b => a <= b).map(b => (a, b)))
}

fn Whiteboard.notes_on(self, square: Square) -> List<Note> {
  @notes.filter(note => note.slip.square() == square and not note.is_withdrawn)
}

pub fn Whiteboard.mark(self, square: Square) -> Status {
  notes = @notes_on(square)
  clean = notes.filter(note => note.slip.ticks.is_empty())
  if notes.is_empty() { return :never_tried }
  if clean.is_empty() { return :outdated }
  if clean.all(note => note.verdict is :sound) { :fresh } else { :broken }
}

pub fn Whiteboard.has_fix(self, square: Square) -> Bool {
  notes = @notes_on(square)
  last_word = notes.filter(note => not notes.any(other => other.slip.supersedes(note.slip)))
  @mark(square) is :outdated and last_word.any(note => note.verdict is :broken)
}

// The fighters that nobody has played since their last change.
pub fn Whiteboard.changed(self) -> List<Int> {
  @fighters().filter(fighter => {
    not @notes.any(note => {
      has(note.slip.square(), fighter)
        and note.slip.ticks_for(fighter) == 0
        and not note.is_withdrawn
    })
  })
}

pub fn has(square: Square, fighter: Int) -> Bool { square.0 == fighter or square.1 == fighter }

// The square that's neglected longest has the least. NOTES.md doesn't order two with the same.
pub fn Whiteboard.place(self, square: Square) -> (Int, Int, Bool) {
  played_at = @notes_on(square).last()?.time else -1
  (played_at, -@changed().count(fighter => has(square, fighter)), square.0 == square.1)
}

// ## Playtests

pub fn Whiteboard.open_playtest(self) -> Clipboards? {
  @playtests.first_where(it => it.notes_at_end is none)
}

pub fn Whiteboard.outcome(self, playtest: Clipboards, slip: Slip) -> Outcome {
  notes = @notes[..playtest.notes_at_end else @notes.size].filter(
    note => note.slip.square() == slip.square() and not note.is_withdrawn
  )
  same = notes.filter(note => note.slip.ticks.sorted() == slip.ticks.sorted())
  if not same.is_empty() {
    return if same.all(note => note.verdict is :sound) { :sound } else { :broken }
  }

  if playtest.notes_at_end is not none { return :not_played }
  if not @squares().has(slip.square()) { return :not_needed }
  if notes.any(note => note.slip.supersedes(slip)) { :not_needed } else { :left }
}

// Those that are left in the open playtest, each with the number of its sheet.
pub fn Whiteboard.slips_left(self) -> List<(Int, Slip)> {
  playtest = @open_playtest() else return []
  var left = List<(Int, Slip)>()
  for position, sheet in playtest.sheets {
    for slip in sheet {
      if @outcome(playtest, slip) is :left { left.push((position + 1, slip)) }
    }
  }

  left
}
