// What a tester says of a bout, and what the board says of a pairing.

pub table Verdict | label: Str {
  sound           | "Sound"
  broken          | "Broken"
}

pub table Status | label: Str {
  fresh          | "Fresh"
  outdated       | "Outdated"
  broken         | "Broken"
  never_tried    | "Never tried"
}

// Whether nobody has played the pairing as it is now.
pub fn Status.is_due(self) -> Bool { self is :outdated | :never_tried }
