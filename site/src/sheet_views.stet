// A playtest's sheets, the bouts on them, and who is left out of them.
import icons { Icon }
import locale
import ../../share/outcome { Outcome }
import ../../src/bouts { OwnBout }
import ../../src/playtests { Entrant, Sheet, SheetBout, ShownPlaytest }
import ./bout_views { CheckInLink, Notes, TakeButton, Takers }
import ./links
import ./own_bouts { own_bout_on }

pub view LeftOut(names: List<Text>) {
  if not names.is_empty() { <p class="left-out">"Left out: {locale.list(names)}"</p> }
}

pub view Sheets(playtest: ShownPlaytest, taken: List<OwnBout>) {
  <div class="sheets">
    for sheet in playtest.sheets {
      <section class="card station" class.mine={sheet.is_mine} id="sheet-{sheet.number}">
        <header>
          <hgroup>
            <h2 id="heading-{sheet.number}" tabindex="-1">"Sheet {sheet.number}"</h2>
            <p>
              if sheet.people.is_empty() { "Nobody on it" } else { {locale.list(sheet.people)} }
            </p>
          </hgroup>
          if playtest.ended_at is none { <SeatButton playtest_id={playtest.id} sheet={sheet}/> }
        </header>
        <ol class="timeline">
          for bout in sheet.bouts {
            <BoutLine
              bout={bout}
              entrants={playtest.entrants}
              is_open={playtest.ended_at is none}
              taken={taken}
            />
          }
        </ol>
      </section>
    }
  </div>
}

view SeatButton(playtest_id: Int, sheet: Sheet) {
  live verb = if sheet.is_mine { "Leave" } else { "Join" }

  <button
    class="small"
    aria-label="{@verb} sheet {sheet.number}"
    on.click={
      if sheet.is_mine { return await Server.playtests.leave(playtest_id) }
      await Server.playtests.join(playtest_id, sheet.number)

      // The sheet moves to the top, which on a phone is far out of sight.
      await next_draw()
      Window.focus("heading-{sheet.number}")
    }
  >
    {@verb}
  </button>
}

view BoutLine(bout: SheetBout, entrants: Map<Int, Entrant>, is_open: Bool, taken: List<OwnBout>) {
  <li class="entry" data-outcome={bout.outcome.name} tabindex="-1">
    <OutcomeMark outcome={bout.outcome}/>
    <div>
      <h3><a href={links.pairing(bout.matchup)}>{bout.title}</a></h3>
      <div class="row">
        <small class="outcome">{bout.outcome.label}</small>
        for fighter in bout.matchup.pairing().fighters() {
          entrant = entrants[fighter]
          if is_open and entrant.latest > entrant.version {
            <span class="badge warning">"{entrant.name} now v{entrant.latest}"</span>
          }
        }
      </div>
      if bout.outcome is :left {
        <Takers names={bout.taken_by}/>
        for fighter, count in bout.unplayed_notes {
          <UnplayedNotes fighter={fighter} entrant={entrants[fighter]} count={count}/>
        }
        <BoutButtons bout={bout} taken={taken}/>
      }
    </div>
  </li>
}

view UnplayedNotes(fighter: Int, entrant: Entrant, count: Int) {
  live shown = min(count, entrant.notes.size)

  if @shown > 0 { <Notes changes={entrant.notes[..@shown]}/> }
  if count > @shown {
    <a class="footnote" href="/fighters/{fighter}">
      "{(count - @shown).with_noun("earlier note", "earlier notes")} on {entrant.name}"
    </a>
  }
}

// Check in stays once the bout is taken, so that a tester can work down the sheet.
view BoutButtons(bout: SheetBout, taken: List<OwnBout>) {
  live own = own_bout_on(taken, bout.matchup)

  if @own is some(own) and own.matchup != bout.matchup {
    <small>"You took this bout as {own.title}."</small>
  }
  <span class="row bout-buttons">
    <TakeButton
      class="small"
      matchup={bout.matchup}
      title={bout.title}
      is_taken={@own is not none}
    />
    <CheckInLink
      class="button small"
      class.primary={@own is not none}
      matchup={bout.matchup}
      title={bout.title}
      then={:playtest}
    />
  </span>
}

view OutcomeMark(outcome: Outcome) {
  match outcome {
    :sound => <span class="square" data-status="fresh"><Icon name={icons.check}/></span>
    :broken => <span class="square" data-status="broken"><Icon name={icons.x}/></span>
    :left => <span class="marker"><Icon name={icons.swords}/></span>
    :not_needed | :not_played => <span class="square" data-status="never_tried">
      <Icon name={icons.minus}/>
    </span>
  }
}
