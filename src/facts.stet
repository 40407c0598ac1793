// What the saved rows say, for claims to use. None of this is ever run. It looks at every row, and
// shares no index or helper with the queries that it judges.
part of state

// ## Fighters

// It's 0 for a fighter that doesn't exist.
pub spec fn State.version_now(self, fighter: Int) -> Int { @fighters.row(fighter)?.version else 0 }

// Whether the fighter is at this version, or once was.
pub spec fn State.has_reached(self, side: Side) -> Bool {
  side.version <= @version_now(side.fighter)
}

// ## Reports and bouts

pub spec fn State.report(self, id: Text) -> Report? { @reports.row(id) }

pub spec fn State.bout(self, tester_id: Text, low: Int, high: Int) -> Bout? {
  @bouts.row((tester_id, low, high))
}

// ## What `State.invariants` keeps true

pub spec fn State.is_valid(self) -> Bool {
  reports_are_on_real_versions = every id: Text {
    if @reports.row(id) is some(report) {
      @has_reached(report.played.low) and @has_reached(report.played.high)
    }
  }

  fighters_have_notes = every id: Int {
    if @fighters.row(id) is some(fighter) { @changes.row((id, fighter.version)) is not none }
  }

  reports_are_on_real_versions and fighters_have_notes
}

pub proof fn a_new_state_is_valid() { claim State {}.is_valid() }
