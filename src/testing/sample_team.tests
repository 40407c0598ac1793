// A team some way into a game, for looking at the screens with `stet eval src/main.stet`.
import server/scenarios { TestClient, wait }
import ../fighters
import ../rows { Profile }
import ./accounts { designer, tester }
import ./game { change, spar }
import ./teams { aiko, bruno, ilya, mara }

const roster: [(Str, Str)] = [
  ("Aiko", "Kendo"), ("Bruno", "Capoeira"), ("Ilya", "Sambo"), ("Mara", "Muay Thai"),
  ("Chidi", "Dambe"), ("Dagny", "Glima"), ("Farid", "Silat"), ("Hye-jin", "Taekwondo"),
  ("Old Master Wen", "Drunken fist"), ("Priya", "Kalaripayattu"), ("Rémy", "Savate"),
  ("Takeshi", "Sumo"),
]

// Returns a designer and a tester.
pub fn sample_team() -> (TestClient, TestClient) {
  (dee, tom, noor) = (designer("dee"), tester("tom"), tester("noor"))
  ids = roster.map(((name, style)) => dee.send(Server.fighters.add(Profile { name, style })))
  [_, _, _, _, chidi, dagny, farid, _, wen, priya, remy, takeshi] = ids else panic("it has twelve")
  for a in 1..=12 {
    for b in a..=12 {
      if (a * 5 + b * b) % 11 != 0 {
        spar(if b % 2 == 0 { tom } else { noor }, b, a)
      }
    }

    wait(3h)
  }

  spar(
    tom,
    mara,
    takeshi,
    :broken,
    "Clinch knee loops forever in the corner. Takeshi can't tech out.",
  )
  spar(noor, bruno, ilya, :broken, "Ilya's leg lock grabs Bruno out of the air during aú batido.")
  change(dee, farid, "Kerambit feint can now be canceled into a sweep.")
  wait(20h)
  for opponent in [aiko, chidi, wen] { spar(noor, farid, opponent) }
  spar(tom, dagny, priya, :broken, "Hip throw sends Priya through the floor on the temple stage.")
  change(dee, mara, "Clinch knee pushes back further, and recovery goes from 14 to 19 frames.")
  wait(2h)
  change(dee, chidi, "Spear hand does 8% less chip damage.")
  change(dee, remy, "New low chassé, which is safe on block at full range.")
  wait(25m)
  (dee, tom)
}
