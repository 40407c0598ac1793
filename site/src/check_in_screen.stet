// Where a tester says how a bout went.
import page
import router
import widgets/toasts
import ../../share/pairing { Matchup, Side, Version }
import ../../src/bouts { OwnBout }
import ../../src/fighters
import ../../src/playtests
import ../../src/reports
import ./corner { Corner }
import ./form_state { FormState, Known }
import ./layout { Game }
import ./links { Next }
import ./own_bouts { own_bout_on }
import ./shown_versions { Offer, Pick }
import ./tab_memory { Remembered }
import ./verdict_choice { VerdictChoice }

// The address holds the whole FormState, so a form that's reloaded or returned to is the same one.
// Back and Forward can go straight from one form to another, and this view then stays, so it has no
// vars of its own. The parameters' names are in people's bookmarks, and can't be changed.
view CheckInScreen(
  edit a: Int? = none,   // the first fighter
  edit av: Int? = none,  // and their version
  edit b: Int? = none,   // the second fighter
  edit bv: Int? = none,  // and theirs
  edit ask: List<Int> = [],
  edit chosen: List<Int> = [],  // the fighters whose version the tester chose
  edit offers: List<Offer> = [],
  edit opened: Text = "",  // the form's id
  then: Next = :board,
) at "/check-in" in Game {
  live roster = await Server.fighters.list()
  live taken = await Server.bouts.mine()
  live on_sheet = await Server.playtests.mine()
  live remembered = tab_memory.remembered else Remembered.of(@roster)
  live known = Known { remembered: @remembered, taken: @taken, on_sheet: @on_sheet }
  live state = FormState {
    id: @opened,
    asked: @ask,
    first: pick_of(@a, @av, @chosen),
    second: pick_of(@b, @bv, @chosen),
    offers: @offers,
  }

  fn put_in_address(next: FormState) {
    (@ask, @opened) = (next.asked, next.id)
    (@a, @av) = (next.first?.fighter, next.first?.version)
    (@b, @bv) = (next.second?.fighter, next.second?.version)
    @chosen = next.picks().filter(it => it.is_chosen).map(it => it.fighter)
    @offers = next.offers
  }

  task open_new_form {
    restart on @state.id

    if @state.is_new() { put_in_address(@state.open(page.uuid(), @roster, @known)) }
  }

  // A form that was opened before addresses had offers may still be in someone's history.
  task fill_in_old_address {
    restart on @state.id

    if not @state.is_new() { @offers = @state.offers_from_link(@known) }
  }

  fn choose_version(side: Side) { put_in_address(@state.choose(side, @known)) }

  <title>"Check in"</title>
  <form
    class="check-in"
    key={@state.id}
    on.submit={
      (first, second) = @state.sides() else return

      // Another form may be on the screen by the time that this one is saved.
      form_id = @state.id

      // allow(unchecked-edit): this only adds a report, and its named fields start out blank.
      status = await Server.reports.check_in(first, second, form)
      verdict_choice.forget(form_id)
      tab_memory.note_report([first, second])
      toasts.show("Checked in. That pairing is {status.label.lower_ascii()}.", kind: :success)
      if @state.id == form_id { router.push(then.address()) }
    }
  >
    <hgroup><h1>"Check in"</h1><p>"Who did you play, and how did it feel?"</p></hgroup>
    <div class="versus">
      <Corner
        label="First"
        roster={@roster}
        pick={@state.first}
        remembered={@remembered}
        on.name={put_in_address(@state.name_first(value, @known))}
        on.choose={choose_version(value)}
      />
      <span class="vs">"vs"</span>
      <Corner
        label="Second"
        roster={@roster}
        pick={@state.second}
        remembered={@remembered}
        is_repeat={@state.first?.fighter == @state.second?.fighter}
        on.name={put_in_address(@state.name_second(value, @known))}
        on.choose={choose_version(value)}
      />
    </div>
    if taken_at_other_versions(@taken, @state) is some(bout) {
      <div class="alert warning row">
        <span>"You took this bout as {bout.title}."</span>
        <button
          type="button"
          class="small end"
          on.click={
            choose_version(bout.matchup.low)
            choose_version(bout.matchup.high)
          }
        >
          "Use those versions"
        </button>
      </div>
    }
    <VerdictChoice form_id={@state.id} fighters={@state.picks().map(it => it.fighter)}/>
    <label>
      "Notes (optional)"
      <textarea
        name="note"
        rows="3"
        placeholder="If it broke, how can a designer see it too?"
      ></textarea>
    </label>
    <footer><button class="primary">"Save report"</button></footer>
  </form>
}

fn pick_of(fighter: Int?, version: Int?, with_chosen_version: [Int]) -> Pick? {
  id = try fighter
  Pick {
    fighter: id,
    version: if version is some(number) { Version.of(number) } else { none },
    is_chosen: with_chosen_version.has(id),
  }
}

fn taken_at_other_versions(taken: [OwnBout], state: FormState) -> read OwnBout? {
  (first, second) = try state.sides()
  shown = try Matchup.between(first, second)
  own = try own_bout_on(taken, shown)
  if own.matchup == shown { none } else { own }
}
