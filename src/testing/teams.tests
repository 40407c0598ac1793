// The tests' fighters, and the teams that a scene can start from. Each returns Dee, a designer, and
// Tom, a tester.
import server/scenarios { TestClient, wait }
import ../../share/status { Verdict }
import ./accounts { designer, tester }
import ./game { add_fighter, change, spar }

// A call to the server takes a fighter's id, and a step on the page takes their name.
pub const aiko = 1
pub const bruno = 2
pub const ilya = 3
pub const mara = 4

// A day ago, Mara went to v2 and Bruno to v3. Before that, every pairing but Ilya's mirror match
// was played at v1.
pub fn after_a_patch() -> (TestClient, TestClient) {
  (dee, tom) = (designer("dee"), tester("tom"))
  for name in ["Aiko", "Bruno", "Ilya", "Mara"] { _ = add_fighter(dee, name) }
  played: [(Int, Int, Verdict)] = [
    (aiko, mara, :sound), (bruno, ilya, :sound), (mara, mara, :sound), (aiko, bruno, :sound),
    (bruno, mara, :sound), (bruno, bruno, :sound), (ilya, mara, :broken), (aiko, ilya, :broken),
    (aiko, aiko, :sound),
  ]

  for (a, b, verdict) in played {
    spar(tom, a, b, verdict)
    wait(1m)
  }

  change(dee, mara, "Slower knee")
  change(dee, bruno, "Taller")
  change(dee, bruno, "Shorter jab")
  wait(25h)
  (dee, tom)
}

// What `start_playtest` deals after that patch.
pub const two_sheets_of_three: List<List<Text>> = [
  ["Aiko v1 vs Mara v2", "Ilya v1 vs Mara v2", "Mara v2 vs Mara v2"],
  ["Bruno v3 vs Ilya v1", "Ilya v1 vs Ilya v1", "Aiko v1 vs Bruno v3"],
]
