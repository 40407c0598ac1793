// Where a tester says how a bout went.
import page
import router
import widgets/toasts
import ../../share/pairing { Matchup, Side, Version }
import ../../src/bouts { OwnBout }
import ../../src/fighters
import ../../src/playtests
import ../../src/reports
import ./corner { Corner }
import ./layout { Game }
import ./links { Next }
import ./shown_versions { Offer, Pick, Remembered, ShownVersions }
import ./tab_memory
import ./verdict_choice { VerdictChoice }

// A link has the fighters and the versions that were on the screen. The form settles those as it
// opens, along with whom to `ask` about, and from then on only the tester changes them. It's all in
// the address, with whose version was `chosen`, so neither a designer's post nor a reload can move
// a report, answer a question or drop a choice.
//
// Back and Forward can go straight from one form to another, and this view then stays. So it has
// no vars of its own, and each form gets an id as it's `opened`, by which the page keeps its
// verdict and notes.
view CheckInScreen(
  edit a: Int? = none,
  edit av: Int? = none,
  edit b: Int? = none,
  edit bv: Int? = none,
  edit ask: List<Int> = [],
  edit chosen: List<Int> = [],
  edit offers: List<Offer> = [],
  edit opened: Text = "",
  then: Next = :board,
) at "/check-in" in Game {
  live roster = await Server.fighters.list()
  live taken = await Server.bouts.mine()
  live on_sheet = await Server.playtests.mine()
  live left = pick_of(@a, @av, @chosen)
  live right = pick_of(@b, @bv, @chosen)
  live remembered = tab_memory.remembered else Remembered.of(@roster)
  live versions = ShownVersions {
    remembered: @remembered,
    asked: @ask,
    offers: @offers,
    on_sheet: @on_sheet,
  }

  task open {
    restart on @opened

    for pick in [@left, @right].filter_map(it => it) {
      @offers = @versions.offers_with(pick.fighter, linked: pick.version)
    }

    if @opened != "" { return }
    (@ask, @opened) = (@remembered.changed_in(@roster), page.uuid())
    (form, bouts, first, second) = (@versions, @taken, @a, @b)
    set_corners(
      first.map(fighter => form.usual(fighter, second, bouts)),
      second.map(fighter => form.usual(fighter, first, bouts)),
    )
  }

  fn set_corners(first: Pick?, second: Pick?) {
    (@a, @av, @b, @bv) = (first?.fighter, first?.version, second?.fighter, second?.version)
    picks = [first, second].filter_map(it => it)
    @chosen = picks.filter(it => it.is_chosen).map(it => it.fighter)
    for pick in picks { @offers = @versions.offers_with(pick.fighter) }
  }

  fn name_left(fighter: Int) {
    (named, other) = @versions.name(fighter, @left, @right, @taken)
    set_corners(named, other)
  }

  fn name_right(fighter: Int) {
    (named, other) = @versions.name(fighter, @right, @left, @taken)
    set_corners(other, named)
  }

  fn choose_version(side: Side) {
    set_corners(@left?.after_choice(side), @right?.after_choice(side))
  }

  <title>"Check in"</title>
  <form
    class="check-in"
    key={@opened}
    on.submit={
      (some(first), some(second)) = (@left?.side(), @right?.side()) else return

      // Another form may be on the screen by the time that this one is saved.
      form_id = @opened

      // allow(unchecked-edit): this only adds a report, and its named fields start out blank.
      status = await Server.reports.check_in(first, second, form)
      verdict_choice.forget(form_id)
      tab_memory.note_report([first, second])
      toasts.show("Checked in. That pairing is {status.label.lower_ascii()}.", kind: :success)
      if @opened == form_id { router.push(then.address()) }
    }
  >
    <hgroup><h1>"Check in"</h1><p>"Who did you play, and how did it feel?"</p></hgroup>
    <div class="versus">
      <Corner
        label="First"
        roster={@roster}
        pick={@left}
        remembered={@remembered}
        on.name={name_left(value)}
        on.choose={choose_version(value)}
      />
      <span class="vs">"vs"</span>
      <Corner
        label="Second"
        roster={@roster}
        pick={@right}
        remembered={@remembered}
        is_repeat={@a == @b}
        on.name={name_right(value)}
        on.choose={choose_version(value)}
      />
    </div>
    if taken_at_other_versions(@taken, @left?.side(), @right?.side()) is some(bout) {
      <div class="alert warning row">
        <span>"You took this bout as {bout.title}."</span>
        <button
          type="button"
          class="small end"
          on.click={
            choose_version(bout.matchup.low)
            choose_version(bout.matchup.high)
          }
        >
          "Use those versions"
        </button>
      </div>
    }
    <VerdictChoice form_id={@opened} fighters={[@a, @b].filter_map(it => it)}/>
    <label>
      "Notes (optional)"
      <textarea
        name="note"
        rows="3"
        placeholder="If it broke, how can a designer see it too?"
      ></textarea>
    </label>
    <footer><button class="primary">"Save report"</button></footer>
  </form>
}

fn pick_of(fighter: Int?, version: Int?, chosen: [Int]) -> Pick? {
  id = try fighter
  Pick {
    fighter: id,
    version: if version is some(number) { Version.of(number) } else { none },
    is_chosen: chosen.has(id),
  }
}

fn taken_at_other_versions(taken: [OwnBout], left: Side?, right: Side?) -> read OwnBout? {
  chosen = try Matchup.between(try left, try right)
  taken.first_where(bout => bout.matchup.pairing() == chosen.pairing() and bout.matchup != chosen)
}
