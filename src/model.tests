// Compares the real server with a plain board, which keeps a mark in each square and rubs it out at
// a change, as a team would on a whiteboard. It shares no code with the server.
import server/scenarios { TestClient, wait }
import ../share/pairing { Side }
import ../share/status { Status, Verdict }
import ./board { three_fighters }
import ./changes { change }
import ./main { play }
import ./reports
import ./session

type FighterId = Int where 1 <= it <= 3

// A tester opens the form, and saves it some steps later.
type Step = post(FighterId) | open(FighterId, FighterId) | save(Verdict)

data Form { a: Side, b: Side, stale: Set<Int> = Set() }

type Whiteboard {
  marks: Map<(Int, Int), Status> = Map(),
  played_at: Map<(Int, Int), Int> = Map(),
  unplayed: Set<Int> = Set.of([1, 2, 3]),
}

fn Whiteboard.mark(self, a: Int, b: Int) -> Status { @marks.get((a, b)) else :never_tried }

fn Whiteboard.post(edit self, fighter: Int) {
  @unplayed.add(fighter)
  for square in @marks.keys() {
    if square.0 == fighter or square.1 == fighter { @marks[square] = :outdated }
  }
}

fn Whiteboard.save(edit self, form: Form, verdict: Verdict, time: Int) {
  (a, b) = (form.a.fighter, form.b.fighter)
  mark: Status = match (form.stale.size > 0, @mark(a, b), verdict) {
    (true, :never_tried, _) => :outdated
    (true, was, _) => was
    (false, :broken, _) | (false, _, :broken) => :broken
    else => :fresh
  }

  for square in [(a, b), (b, a)] {
    @marks[square] = mark
    @played_at[square] = time
    if not form.stale.has(square.0) { _ = @unplayed.swap_remove(square.0) }
  }
}

fn compare(tom: TestClient, model: Whiteboard) {
  standings = tom.send(Server.board.grid()).standings
  expect standings.size == 6
  for it in standings {
    expect it.status == model.mark(it.matchup.low.fighter, it.matchup.high.fighter)
  }

  bouts = tom.send(Server.session.plan(false)).bouts.map(it => it.standing.matchup.pairing())
  expect bouts.size <= model.unplayed.size
  for fighter in model.unplayed {
    expect bouts.any(bout => bout.low == fighter or bout.high == fighter)
    first = model.played_at.get((bouts[0].low, bouts[0].high)) else -1
    for opponent in 1..=3 {
      expect first <= (model.played_at.get((fighter, opponent)) else -1)
    }
  }
}

test "the board and the session list agree with a whiteboard" (steps: [Step; 24]) with scenarios {
  set_time_limit(2m)
  play(() => {
    (dee, tom) = three_fighters()
    var model = Whiteboard {}, forms = List<Form>()
    for time, step in steps {
      wait(1s)
      match step {
        :post(fighter) => {
          change(dee, fighter)
          model.post(fighter)
          for edit form in forms {
            if form.a.fighter == fighter or form.b.fighter == fighter { form.stale.add(fighter) }
          }
        }
        :open(a, b) => forms.push(Form { a: reports.latest(tom, a), b: reports.latest(tom, b) })
        :save(verdict) => {
          form = forms.pop() else continue
          _ = tom.send(Server.reports.check_in(form.a, form.b, verdict, ""))
          model.save(form, verdict, time)
        }
      }

      compare(tom, model)
    }
  })
}
