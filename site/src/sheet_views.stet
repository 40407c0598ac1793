// A playtest's sheets, and the bouts on them.
import icons { Icon }
import locale
import ../../share/outcome { Outcome }
import ../../src/playtests { Sheet, SheetBout, ShownPlaytest }
import ./links

pub view Sheets(playtest: ShownPlaytest) {
  <div class="sheets">
    for sheet in playtest.sheets {
      <section class="card station" class.mine={sheet.is_mine} id="sheet-{sheet.number}">
        <header>
          <hgroup>
            <h2 id="heading-{sheet.number}" tabindex="-1">"Sheet {sheet.number}"</h2>
            <p>
              if sheet.people.is_empty() { "Nobody on it" } else { {locale.list(sheet.people)} }
            </p>
          </hgroup>
          if playtest.ended_at is none { <SeatButton playtest_id={playtest.id} sheet={sheet}/> }
        </header>
        <ol class="timeline">
          for bout in sheet.bouts { <BoutLine bout={bout}/> }
        </ol>
      </section>
    }
  </div>
}

view SeatButton(playtest_id: Int, sheet: Sheet) {
  live verb = if sheet.is_mine { "Leave" } else { "Join" }

  <button
    class="small"
    aria-label="{@verb} sheet {sheet.number}"
    on.click={
      if sheet.is_mine { return await Server.playtests.leave(playtest_id) }
      await Server.playtests.join(playtest_id, sheet.number)

      // The sheet moves to the top, which on a phone is far out of sight.
      await next_draw()
      Window.focus("heading-{sheet.number}")
    }
  >
    {@verb}
  </button>
}

view BoutLine(bout: SheetBout) {
  <li class="entry" data-outcome={bout.outcome.name} tabindex="-1">
    <OutcomeMark outcome={bout.outcome}/>
    <div>
      <h3><a href={links.pairing(bout.matchup)}>{bout.title}</a></h3>
      <small class="outcome">{bout.outcome.label}</small>
    </div>
  </li>
}

view OutcomeMark(outcome: Outcome) {
  match outcome {
    :sound => <span class="square" data-status="fresh"><Icon name={icons.check}/></span>
    :broken => <span class="square" data-status="broken"><Icon name={icons.x}/></span>
    :left => <span class="marker"><Icon name={icons.swords}/></span>
    :not_needed | :not_played => <span class="square" data-status="never_tried">
      <Icon name={icons.minus}/>
    </span>
  }
}
