import calls { Edit }
import server/access_test { Customer }
import server/scenarios { TestClient, anonymous }
import server/two_worlds
import ../share/pairing { Side }
import ./changes
import ./fighters
import ./main { play }
import ./people
import ./planning
import ./playtests
import ./reports
import ./rows { ChangeNote, Profile }
import ./testing/accounts { designer, invited, joined, signed_in, tester }
import ./testing/game { add_fighter, spar, take_bout }
import ./testing/teams { aiko }

// The team shares the whole game, so this is about who is kept out: visitors, those who are
// waiting, those who have left, and each role from what's above it. It finds each export by itself.
test "each route keeps users apart" with scenarios {
  set_time_limit(5m)
  access_test.run(during_a_playtest, set_up_users, [
    :shared("/_calls/account/join"),
    :shared("/_calls/reset/*"),
    :shared("/_calls/activity/*"),
    :shared("/_calls/board/*"),
    :shared("/_calls/bouts/take_on"),
    :shared("/_calls/changes/*"),
    :shared("/_calls/fighters/*"),
    :shared("/_calls/pairings/*"),
    :shared("/_calls/planning/*"),
    :shared("/_calls/playtests/*"),
    :shared("/_calls/reports/*"),
    :shared("/_calls/session/*"),
  ])
}

// The test above lets a `:shared` route send anything. This one plays a scene twice, changing only
// a secret, and fails if any route then sends an outsider something different.
test "only a lead can tell what a member's email address is" with scenarios {
  set_time_limit(5m)
  two_worlds.run(play, worlds => {
    (admin, (bo, _)) = (signed_in("admin"), invited("bo"))
    _ = worlds.secretly_either(
      owner: admin,
      outsiders: [bo, anonymous()],
      () => admin.post_call(Server.people.invite("Ann", "ann@example.com", :tester)),
      () => admin.post_call(Server.people.invite("Ann", "amy@example.com", :tester)),
    )
    try_the_fussy_calls([bo, anonymous()])
  })
}

test "someone who hasn't been let in learns nothing about the game" with scenarios {
  set_time_limit(5m)
  two_worlds.run(play, worlds => {
    (dee, mal) = (designer("dee"), joined("mal"))
    _ = worlds.secretly(owner: dee, outsiders: [mal, anonymous()], () => {
      expect add_fighter(dee, "Aiko") == aiko
      spar(dee, aiko, aiko, :broken, "Endless knee")
      _ = add_fighter(dee, "Bruno")
      _ = dee.send(Server.planning.start(1, 1))
      dee.post_call(Server.changes.post(aiko, "Slower knee"))
    })

    try_the_fussy_calls([mal, anonymous()])
  })
}

// two_worlds can't make up arguments that agree with each other, as these need.
fn try_the_fussy_calls(outsiders: [TestClient]) {
  side = Side { fighter: aiko, version: 1 }
  for outsider in outsiders {
    _ = outsider.post_call(Server.reports.check_in(side, side, :sound, ""))
    _ = outsider.post_call(
      Server.changes.correct(side, Edit<ChangeNote>.of("Joined the roster.", "Mine"))
    )
  }
}

// These list what a role may use after `except`, so that a route that's added later is refused too.
const not_for_strangers = """
  /_calls/* except /_calls/account/* /_calls/reset/* /_calls/session /_calls/sign_out
  """

const not_for_testers = """
  /_calls/fighters/* /_calls/changes/* /_calls/planning/* /_calls/playtests/end
  except /_calls/fighters/list /_calls/fighters/one /_calls/changes/of_fighter
  """

// Only one can be open, and both set-ups have to be alike, so each ends one and starts the next.
fn during_a_playtest(scene: fn()) {
  play(() => {
    lead = signed_in("admin")
    _ = add_fighter(lead, "Wen")
    _ = lead.send(Server.planning.start(1, 1))
    scene()
  })
}

// This is called for each of two users, on one server.
fn set_up_users(name: Str) -> Customer {
  (signed_out, lead) = (tester("old-{name}"), signed_in("admin"))
  expect signed_out.post("/_calls/sign_out", "").status() == 204
  (leaver, leaver_id) = invited("left-{name}", :lead)
  member = designer(name)
  fighter = add_fighter(member, "Fighter {name}")
  profile = Profile { name: "Fighter {name}", style: "" }
  _ = member.send(Server.fighters.update(fighter, Edit.of(profile, Profile {
    ..profile,
    style: name,
  })))

  spar(member, fighter, fighter)
  take_bout(member, fighter, fighter)

  open = member.send(Server.playtests.current()) else panic("one is always open")
  member.send(Server.playtests.end(open.id))
  _ = member.send(Server.planning.start(1, 30))
  Customer {
    people: [member],
    staff: [copy lead],
    staff_only: ["/_calls/people/*"],
    refused: [
      (signed_out, "/_calls/account/me"),
      (joined("new-{name}"), not_for_strangers),
      (tester("tester-{name}"), not_for_testers),
    ],
    leavers: [(leaver, lead.new_call(Server.people.set_disabled(leaver_id, true)))],
  }
}
