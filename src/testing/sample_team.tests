// A team some way into a game, for looking at the screens with `stet eval src/main.stet`.
import server/scenarios { TestClient, wait }
import ../fighters
import ../rows { Profile }
import ./accounts { designer, tester }
import ./game { change, spar }

const roster: [(Str, Str)] = [
  ("Aiko", "Kendo"), ("Bruno", "Capoeira"), ("Chidi", "Dambe"), ("Dagny", "Glima"),
  ("Farid", "Silat"), ("Hye-jin", "Taekwondo"), ("Ilya", "Sambo"), ("Mara", "Muay Thai"),
  ("Old Master Wen", "Drunken fist"), ("Priya", "Kalaripayattu"), ("Rémy", "Savate"),
  ("Takeshi", "Sumo"),
]

// Returns a designer and a tester.
pub fn sample_team() -> (TestClient, TestClient) {
  (dee, tom, noor) = (designer("dee"), tester("tom"), tester("noor"))
  for (name, style) in roster { _ = dee.send(Server.fighters.add(Profile { name, style })) }
  for a in 1..=12 {
    for b in a..=12 {
      if (a * 5 + b * b) % 11 != 0 {
        spar(if b % 2 == 0 { tom } else { noor }, b, a)
      }
    }

    wait(3h)
  }

  spar(tom, 8, 12, :broken, "Clinch knee loops forever in the corner. Takeshi can't tech out.")
  spar(noor, 2, 7, :broken, "Ilya's leg lock grabs Bruno out of the air during aú batido.")
  change(dee, 5, "Kerambit feint can now be canceled into a sweep.")
  wait(20h)
  for opponent in [1, 3, 9] { spar(noor, 5, opponent) }
  spar(tom, 4, 10, :broken, "Hip throw sends Priya through the floor on the temple stage.")
  change(dee, 8, "Clinch knee pushes back further, and recovery goes from 14 to 19 frames.")
  wait(2h)
  change(dee, 3, "Spear hand does 8% less chip damage.")
  change(dee, 11, "New low chassé, which is safe on block at full range.")
  wait(25m)
  (dee, tom)
}
