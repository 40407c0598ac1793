// The tests' fighters, and the teams that a scene can start from. Each returns Dee, a designer, and
// Tom, a tester.
import server/scenarios { TestClient, wait }
import ../../share/status { Verdict }
import ./accounts { designer, tester }
import ./game { add_fighter, change, spar }

// A call to the server takes a fighter's id, and a step on the page takes their name.
pub const aiko = 1
pub const bruno = 2
pub const ilya = 3
pub const mara = 4

const names: [Str] = ["Aiko", "Bruno", "Ilya", "Mara"]

pub fn fighter_name(fighter: Int) -> Str { names[fighter - 1] }

// Random steps draw from just three, so that they often name the same one.
pub type OneOfThree = Int where aiko <= it <= ilya

pub const all_three: [OneOfThree] = [aiko, bruno, ilya]

// The ids go by this order, and the board by the names. So a test of the board's order adds someone
// such as Abe, or gives a roster of its own here.
pub fn team_with(roster: [Str]) -> (TestClient, TestClient) {
  dee = designer("dee")
  for name in roster { _ = add_fighter(dee, name) }
  (dee, tester("tom"))
}

// Aiko and Bruno are at v1, and nothing has been played.
pub fn two_fighters() -> (TestClient, TestClient) { team_with(names[..2]) }

// The same, with Ilya.
pub fn three_fighters() -> (TestClient, TestClient) { team_with(names[..3]) }

// A day ago, Mara went to v2 and Bruno to v3. Before that, every pairing but Ilya's mirror match
// was played at v1.
pub fn after_a_patch() -> (TestClient, TestClient) {
  (dee, tom) = team_with(names)
  played: [(Int, Int, Verdict)] = [
    (aiko, mara, :sound), (bruno, ilya, :sound), (mara, mara, :sound), (aiko, bruno, :sound),
    (bruno, mara, :sound), (bruno, bruno, :sound), (ilya, mara, :broken), (aiko, ilya, :broken),
    (aiko, aiko, :sound),
  ]

  for (a, b, verdict) in played {
    spar(tom, a, b, verdict)
    wait(1m)
  }

  change(dee, mara, "Slower knee")
  change(dee, bruno, "Taller")
  change(dee, bruno, "Shorter jab")
  wait(25h)
  (dee, tom)
}

// What `start_playtest` deals after that patch.
pub const two_sheets_of_three: List<List<Text>> = [
  ["Aiko v1 vs Mara v2", "Ilya v1 vs Mara v2", "Mara v2 vs Mara v2"],
  ["Bruno v3 vs Ilya v1", "Ilya v1 vs Ilya v1", "Aiko v1 vs Bruno v3"],
]
