// A playtest's sheets, and the bouts on them.
import icons { Icon }
import ../../share/outcome { Outcome }
import ../../src/playtests { Sheet, SheetBout, ShownPlaytest }
import ./links

pub view Sheets(playtest: ShownPlaytest) {
  <div class="sheets">
    for sheet in playtest.sheets {
      <section class="card station" id="sheet-{sheet.number}">
        <h2>"Sheet {sheet.number}"</h2>
        <ol class="timeline">
          for bout in sheet.bouts { <BoutLine bout={bout}/> }
        </ol>
      </section>
    }
  </div>
}

view BoutLine(bout: SheetBout) {
  <li class="entry" data-outcome={bout.outcome.name} tabindex="-1">
    <OutcomeMark outcome={bout.outcome}/>
    <div>
      <h3><a href={links.pairing(bout.matchup)}>{bout.title}</a></h3>
      <small class="outcome">{bout.outcome.label}</small>
    </div>
  </li>
}

view OutcomeMark(outcome: Outcome) {
  match outcome {
    :sound => <span class="square" data-status="fresh"><Icon name={icons.check}/></span>
    :broken => <span class="square" data-status="broken"><Icon name={icons.x}/></span>
    :left => <span class="marker"><Icon name={icons.swords}/></span>
    :not_needed | :not_played => <span class="square" data-status="never_tried">
      <Icon name={icons.minus}/>
    </span>
  }
}
