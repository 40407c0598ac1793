// How a playtest's bout stands. One that isn't played is left or not needed while the playtest is
// open, and just not played once it has ended.

pub table Outcome | label: Str {
  sound           | "Sound"
  broken          | "Broken"
  left            | "Left"
  not_needed      | "Not needed"
  not_played      | "Not played"
}

pub fn Outcome.is_played(self) -> Bool { self is :sound | :broken }

pub fn progress(outcomes: [Outcome]) -> Text {
  broken = outcomes.count(it => it is :broken)
  not_needed = outcomes.count(it => it is :not_needed)
  var text = "{outcomes.count(it => it.is_played())} of {outcomes.size - not_needed} played"
  if broken > 0 { text.add(", {broken} broken") }
  if not_needed > 0 { text.add(", {not_needed} not needed") }
  text
}

expect progress([:sound, :left, :not_needed, :broken, :left, :left])
  == "2 of 5 played, 1 broken, 1 not needed"

expect progress([:sound, :not_played]) == "1 of 2 played"
expect progress([:not_needed]) == "0 of 0 played, 1 not needed"
