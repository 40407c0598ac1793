// Has a team take the same steps on the real server and on a whiteboard, and compares the two after
// each.
import calls { Edit }
import server/scenarios { TestClient, wait }
import ../share/pairing { Matchup, Pairing }
import ../share/status { Verdict }
import ./board
import ./bouts
import ./fighters
import ./main { play }
import ./pairings
import ./playtests
import ./reports { matchup_of }
import ./rows { Profile }
import ./session { Plan, Proposal }
import ./testing/accounts { signed_in, tester }
import ./testing/game { add_fighter, change, latest, rename, spar, start_playtest, take_bout }
import ./testing/teams { team_with }
import ./whiteboard { Clipboards, Person, Slip, Square, Whiteboard, has }

const most_fighters = 5

// One of the fighters, reports or bouts that there are so far, counting round if there are fewer.
type Pick = Int where 1 <= it <= most_fighters

// A form is opened, and saved some steps later. `spar` does both at once.
type Step =
  | post(Pick)
  | add_fighter
  | rename(Pick)
  | retire_or_bring_back(Pick)
  | open(Person, Pick, Pick)
  | save(Verdict)
  | spar(Person, Pick, Pick, Verdict)
  | withdraw(Person, Pick)
  | take_bout(Person, Pick, Pick)
  | check_in_bout(Pick, Verdict)
  | put_back(Person, Pick)
  | wait_seven_hours
  | leave_out(Pick)
  | start_playtest(Pick, Pick)
  | join(Person, Pick)
  | leave(Person)
  | play_from_sheet(Person, Pick, Pick, Verdict)
  | end_playtest

type Team { clients: List<TestClient>, model: Whiteboard }

fn Team.client(self, person: Person) -> read TestClient { @clients[Int(person)] }
fn Team.fighter(self, pick: Pick) -> Int { 1 + (pick - 1) % @model.size }

fn Team.shown(self, person: Person, a: Pick, b: Pick) -> Slip {
  client = @client(person)
  Slip { person, a: latest(client, @fighter(a)), b: latest(client, @fighter(b)) }
}

fn Team.bout(self, pick: Pick) -> Slip? {
  if @model.bouts.is_empty() { return none }
  copy @model.bouts[(pick - 1) % @model.bouts.size].slip
}

// ## Taking a step

fn Team.take_step(edit self, step: Step) {
  dee = copy @client(:dee)
  newest_id = @model.playtests.size
  match step {
    :post(pick) => {
      change(dee, @fighter(pick))
      @model.post(@fighter(pick))
    }
    :add_fighter => if @model.size < most_fighters {
      @model.size += 1
      expect add_fighter(dee, "Fighter {@model.size}") == @model.size
    }
    :rename(pick) => {
      was = Profile { name: dee.send(Server.fighters.one(@fighter(pick))).name, style: "" }
      renaming = Edit.of(was, Profile { name: "b{@model.time}", style: "" })
      _ = dee.send(Server.fighters.update(@fighter(pick), renaming))
    }
    :retire_or_bring_back(pick) => {
      fighter = @fighter(pick)
      if not @model.retired.swap_remove(fighter) { @model.retired.add(fighter) }
      dee.send(Server.fighters.set_retired(fighter, @model.retired.has(fighter)))
    }
    :open(person, a, b) => @model.forms.push(@shown(person, a, b))
    :save(verdict) => if @model.forms.pop() is some(form) { @check_in(form, verdict) }
    :spar(person, a, b, verdict) => @check_in(@shown(person, a, b), verdict)
    :withdraw(person, pick) => @withdraw(person, pick)
    :take_bout(person, a, b) => {
      slip = @shown(person, a, b)
      take_bout(@client(person), slip.a.fighter, slip.b.fighter)
      @model.take_bout(slip)
    }
    :check_in_bout(pick, verdict) => if @bout(pick) is some(slip) { @check_in(slip, verdict) }
    :put_back(person, pick) => if @bout(pick) is some(slip) {
      // If it's someone else's bout, this has to leave it alone.
      @client(person).send(Server.bouts.put_back(Pairing.between(slip.a.fighter, slip.b.fighter)))
      @model.put_back(person, slip.square())
    }
    :wait_seven_hours => {
      wait(7h)
      @model.time += 7 * 60 * 60
    }
    :leave_out(pick) => @model.to_leave_out.add(@fighter(pick))
    :start_playtest(sheets, size) => @start(sheets, size)
    :join(person, pick) => if @model.open_playtest() is some(open) {
      sheet = 1 + (pick - 1) % open.sheets.size
      @client(person).send(Server.playtests.join(newest_id, sheet))
      @model.playtests[newest_id - 1].seats[person] = sheet
    }
    :leave(person) => if @model.open_playtest() is not none {
      @client(person).send(Server.playtests.leave(newest_id))
      _ = @model.playtests[newest_id - 1].seats.swap_remove(person)
    }
    :play_from_sheet(person, sheet, line, verdict) => if newest_id > 0 {
      sheets = copy @model.playtests[newest_id - 1].sheets
      slips = sheets[(sheet - 1) % sheets.size]
      @check_in(Slip { ..slips[(line - 1) % slips.size], person }, verdict)
    }
    :end_playtest => if @model.open_playtest() is not none {
      dee.send(Server.playtests.end(newest_id))
      @model.playtests[newest_id - 1].notes_at_end = @model.notes.size
    }
  }
}

fn Team.check_in(edit self, slip: Slip, verdict: Verdict) {
  client = copy @client(slip.person)
  told = client.send(Server.reports.check_in(slip.a, slip.b, verdict, ""))
  saved = copy client.send(Server.pairings.record(slip.b.fighter, slip.a.fighter)).reports[0]
  @model.save(saved.id, slip, verdict)
  expect told == @model.mark(slip.square())
  expect Set.of([saved.played.low, saved.played.high]) == Set.of([slip.a, slip.b])
  expect saved.is_current == slip.ticks.is_empty()
}

// The whiteboard doesn't order two squares that tie, so it checks the server's deal and copies it.
fn Team.start(edit self, sheet_count: Pick, size: Pick) {
  (dee, room) = (copy @client(:dee), sheet_count * size)
  var ticked = replace(edit @model.to_leave_out, Set()).keys()
  if ticked.any(it => @model.changed().has(it)) {
    expect start_playtest(dee, sheet_count, size, ticked) fails e and e.kind is :invalid
    ticked.retain(it => not @model.changed().has(it))
  }

  left_out = @model.fighters().filter(it => ticked.has(it))
  due = @model.squares().filter(
    it => @model.mark(it) is :outdated | :never_tried and not left_out.any(one => has(it, one))
  )
  if @model.open_playtest() is not none or due.is_empty() or 2 * room < @model.changed().size {
    expect start_playtest(dee, sheet_count, size, ticked) fails e and e.kind is :invalid
    return
  }

  expect start_playtest(dee, sheet_count, size, ticked) == @model.playtests.size + 1
  sheets = dee.send(Server.playtests.one(@model.playtests.size + 1)).sheets.map(sheet => {
    sheet.bouts.map(it => @shown(:dee, it.matchup.low.fighter, it.matchup.high.fighter))
  })

  count = min(room, due.size)
  expect sheets.sum(it => it.size) == count and sheets.size == min(sheet_count, count)
  dealt = List.filled_by(count, i => sheets[i % sheet_count][i / sheet_count].square())
  listed = session_list_without(dee, left_out, room)
  expect dealt[..listed.size] == listed

  queue = due.filter(it => not listed.has(it)).map(it => (not @model.has_fix(it), @model.place(it)))
  expect dealt[listed.size..].map(it => (not @model.has_fix(it), @model.place(it)))
    == queue.sorted()[..count - listed.size]
  @model.playtests.push(Clipboards { sheets, left_out })
}

// Retiring the fighters for a moment takes their pairings off the grid.
fn session_list_without(dee: TestClient, left_out: [Int], room: Int) -> List<Square> {
  for fighter in left_out { dee.send(Server.fighters.set_retired(fighter, true)) }
  is_too_long = dee.send(Server.session.plan(false)).bouts.size > room
  listed = squares_of(dee.send(Server.session.plan(is_too_long)).bouts)
  for fighter in left_out { dee.send(Server.fighters.set_retired(fighter, false)) }
  listed
}

// This counts back from the newest report.
fn Team.withdraw(edit self, person: Person, pick: Pick) {
  if @model.notes.is_empty() { return }
  client = copy @client(person)
  edit note = @model.notes[(-pick).floor_mod(@model.notes.size)]
  if person == note.slip.person or person is :admin {
    client.send(Server.reports.withdraw(note.id))
    note.is_withdrawn = true
  } else {
    expect client.send(Server.reports.withdraw(note.id)) fails e and e.kind is :forbidden
  }
}

// ## Comparing

fn square_of(matchup: Matchup) -> Square { (matchup.low.fighter, matchup.high.fighter) }
fn squares_of(list: [Proposal]) -> List<Square> { list.map(it => square_of(it.matchup)) }

fn compare_grid(client: TestClient, model: Whiteboard) {
  grid = client.send(Server.board.grid())
  expect grid.fighters.map(it => it.id).sorted() == model.fighters()
  names = grid.fighters.map(it => it.name.lower_ascii())
  expect names == names.sorted()
  expect grid.standings.map(it => square_of(it.matchup)).sorted() == model.squares()
  for it in grid.standings {
    square = square_of(it.matchup)
    expect (it.status, it.has_fix_to_confirm) == (model.mark(square), model.has_fix(square))
  }
}

fn compare_usual_list(bouts: [Square], model: Whiteboard) {
  var waiting = model.changed()
  var open = model.squares().filter(it => waiting.any(one => has(it, one)))
  for bout in bouts {
    expect open.has(bout) and open.all(other => model.place(bout) <= model.place(other))
    open.retain(other => not waiting.any(one => has(bout, one) and has(other, one)))
    waiting.retain(fighter => not has(bout, fighter))
  }

  expect waiting.is_empty()
}

fn compare_fewest(bouts: [Square], model: Whiteboard) {
  expect bouts.size == model.changed().size.ceil_div(2) and bouts.all(it => model.squares().has(it))
  expect model.changed().all(fighter => bouts.any(bout => has(bout, fighter)))
  places = bouts.map(it => model.place(it))
  expect places == places.sorted()
}

// The fixes to confirm, and five more, which are all from the squares that are due and not listed.
fn compare_backlog(plan: Plan, model: Whiteboard) {
  (bouts, fixes, extras) = (squares_of(plan.bouts), squares_of(plan.fixes), squares_of(plan.extras))
  due = model.squares()
    .filter(it => model.mark(it) is :outdated | :never_tried and not bouts.has(it))
  expect fixes.sorted() == due.filter(it => model.has_fix(it))
  expect fixes == fixes.sorted_by(it => model.place(it))

  others = due.filter(it => not model.has_fix(it))
  first_five = others.map(it => model.place(it)).sorted()[..min(others.size, 5)]
  expect extras.map(it => model.place(it)) == first_five
  expect extras.all(it => others.has(it)) and Set.of(extras).size == extras.size
}

fn compare_takers(plan: Plan, viewer: Person, model: Whiteboard) {
  for proposal in plan.bouts + plan.fixes + plan.extras {
    square = square_of(proposal.matchup)
    others = model.seen_playing(square).filter(person => person != viewer)
    expect proposal.taken_by.sorted() == others.map(person => Text(person.shown_as)).sorted()
    expect proposal.is_mine == model.is_playing(viewer, square)
  }
}

fn compare_sheet_names(plan: Plan, model: Whiteboard) {
  unticked = model.slips_left().filter(((_, slip)) => slip.ticks.is_empty())
  for proposal in plan.bouts + plan.fixes + plan.extras {
    found = unticked.first_where(((_, slip)) => slip.square() == square_of(proposal.matchup))
    expect proposal.sheet == found.map(it => it.0)
  }
}

fn compare_playtests(client: TestClient, viewer: Person, model: Whiteboard) {
  for position, playtest in model.playtests {
    shown = client.send(Server.playtests.one(position + 1))
    names = playtest.left_out.map(it => Text(client.send(Server.fighters.one(it)).name))
    expect shown.left_out == names.sorted_by(it => it.lower_ascii())
    sheets = shown.sheets
    expect sheets.size == playtest.sheets.size
    expect sheets[0].number == (playtest.seats.get(viewer) else 1)
    for sheet in sheets {
      slips = playtest.sheets[sheet.number - 1]
      expect sheet.bouts.map(it => (it.matchup, it.outcome))
        == slips.map(it => (matchup_of(it.a, it.b), model.outcome(playtest, it)))
      people = Person.all.filter(person => playtest.seats.get(person) == sheet.number)
      expect sheet.people == people.map(person => Text(person.shown_as)).sorted()
    }
  }

  own_sheet = if model.open_playtest() is some(open) { open.seats.get(viewer) } else { none }
  expect client.send(Server.playtests.mine())
    == model.slips_left().filter(it => it.0 == own_sheet).map(((_, it)) => matchup_of(it.a, it.b))
}

fn Team.compare(self, viewer: Person) {
  client = @client(viewer)
  compare_grid(client, @model)
  compare_playtests(client, viewer, @model)
  (usual, fewest) =
    (client.send(Server.session.plan(false)), client.send(Server.session.plan(true)))
  compare_usual_list(squares_of(usual.bouts), @model)
  compare_fewest(squares_of(fewest.bouts), @model)
  for plan in [usual, fewest] {
    expect (plan.changed_count, plan.fewest_count) == (@model.changed().size, fewest.bouts.size)
    compare_backlog(plan, @model)
    compare_takers(plan, viewer, @model)
    compare_sheet_names(plan, @model)
  }

  for person in Person.all {
    expect @client(person).send(Server.bouts.mine()).map(it => (it.matchup, it.is_current))
      == @model.taken_by(person).map(it => (matchup_of(it.a, it.b), it.ticks.is_empty()))
  }
}

fn play_out(steps: [Step]) {
  play(() => {
    (dee, tom) = team_with(["Wen", "Chidi", "Abe"])  // against the order of their names
    var team = Team {
      clients: [tom, tester("noor"), dee, signed_in("admin")],
      model: Whiteboard { size: 3 },
    }

    for number, step in steps {
      wait(1s)
      team.model.time += 1
      team.take_step(step)
      team.compare(Person.all[number % Person.all.size])
    }
  })
}

test "the board and the session list agree with a whiteboard" (steps: [Step; 85]) with scenarios {
  set_time_limit(5m)
  play_out(steps)
}

// Random steps seldom put this many reports on one square.
test "they agree on a fix to confirm, through late reports and withdrawals" with scenarios {
  play_out([
    :open(:noor, 2, 1), :spar(:tom, 1, 2, :broken), :post(1), :spar(:tom, 1, 3, :sound),
    :spar(:dee, 2, 1, :sound), :post(2), :save(:broken), :spar(:tom, 2, 3, :sound),
    :withdraw(:tom, 3), :withdraw(:admin, 3), :retire_or_bring_back(1), :retire_or_bring_back(1),
    :withdraw(:noor, 2), :withdraw(:tom, 5),
  ])
}

test "they agree when every fighter is retired" with scenarios {
  play_out([
    :open(:tom, 1, 2), :retire_or_bring_back(1), :retire_or_bring_back(2), :retire_or_bring_back(3),
    :save(:sound), :add_fighter,
  ])
}

test "they agree on a bout that three people take, as it's changed and grows old" with scenarios {
  play_out([
    :take_bout(:tom, 1, 2), :wait_seven_hours, :take_bout(:noor, 2, 1), :take_bout(:tom, 2, 1),
    :wait_seven_hours, :put_back(:dee, 1), :post(2), :take_bout(:dee, 1, 2),
    :take_bout(:noor, 1, 2), :check_in_bout(1, :broken), :spar(:noor, 1, 2, :sound),
    :put_back(:dee, 1),
  ])
}

test "they agree on two playtests, through changes, late reports and withdrawals" with scenarios {
  play_out([
    :start_playtest(1, 1), :start_playtest(2, 3), :join(:tom, 2), :open(:noor, 2, 3), :post(3),
    :spar(:dee, 2, 3, :sound), :play_from_sheet(:tom, 2, 1, :broken), :retire_or_bring_back(1),
    :save(:sound), :end_playtest, :play_from_sheet(:tom, 1, 2, :sound), :start_playtest(5, 1),
    :withdraw(:noor, 2), :retire_or_bring_back(1), :join(:noor, 2), :leave(:noor),
  ])
}

test "they agree on who is left out, through a change, a renaming and a retirement" with scenarios {
  play_out([
    :add_fighter, :spar(:tom, 1, 2, :broken), :spar(:tom, 3, 4, :broken), :post(2), :leave_out(4),
    :leave_out(2), :leave_out(1), :start_playtest(2, 2), :rename(4), :retire_or_bring_back(1),
    :end_playtest, :leave_out(1), :leave_out(3), :start_playtest(1, 5), :retire_or_bring_back(1),
  ])
}
