// Where a designer sizes a playtest, and starts it. It's a screen of its own, so that it's still
// there to say so if someone else starts one first.
import icons { Icon }
import router
import text_search
import widgets/combobox
import widgets/toasts
import ../../share/sheets { max_sheet_size, max_sheets }
import ../../src/fighters { ListedFighter }
import ../../src/planning { Preview }
import ../../src/rows { SheetCount, SheetSize }
import ./layout { Game }
import ./sheet_views { LeftOut }

view PlanningScreen(
  edit sheets: SheetCount = 4,
  edit size: SheetSize = 10,
  edit leave_out: List<Int> = [],
) at "/playtest/new" in Game {
  live preview = await Server.planning.preview(@sheets, @size, @leave_out)
  live roster = await Server.fighters.list()

  <title>"Plan a playtest"</title>
  <hgroup>
    <h1>"Plan a playtest"</h1>
    <p>
      "Each station gets a sheet. Start fixes the bouts and their versions as things then stand."
    </p>
  </hgroup>
  <div class="row planning">
    <label>
      "Sheets"
      <select value={edit @sheets}>
        for count in 1..=max_sheets { <option value="{count}">"{count}"</option> }
      </select>
    </label>
    <label>
      "Bouts a sheet"
      <select value={edit @size}>
        for count in 1..=max_sheet_size { <option value="{count}">"{count}"</option> }
      </select>
    </label>
    <LeaveOut roster={@roster} ids={edit @leave_out}/>
    <button class="primary" on.click={await start(@sheets, @size, @leave_out)}>"Start"</button>
  </div>
  <PreviewedSheets preview={@preview}/>
}

view LeaveOut(roster: List<ListedFighter>, edit ids: List<Int>) {
  var search = ""
  live active = roster.filter(it => not it.is_retired)
  live ticked = @active.filter(it => @ids.has(it.id))

  fn toggle(id: Int) {
    if @ids.has(id) { @ids.retain(it => it != id) } else { @ids.push(id) }
  }

  <div class="leave-out">
    <label for="leave-out">"Leave out"</label>
    <combobox.Combobox
      id="leave-out"
      placeholder="Find a fighter"
      mode={:always_open}
      popup_label="Fighters to leave out"
      text={@search}
      options={@active.filter(it => text_search.contains(it.name, @search))}
      checked={@ticked}
      on.input={@search = value}
      on.pick={toggle(value.id)}
    >
      view row(fighter) {
        <Icon name={if @ids.has(fighter.id) { icons.square_check } else { icons.square }}/>
        <span>{fighter.name}</span>
      }
    </combobox.Combobox>

    // A tick may be scrolled out of sight, or hidden by a search.
    <LeftOut names={@ticked.map(it => copy it.name)}/>
  </div>
}

// A refusal is only a toast, since the preview shows its reason for as long as that holds.
fn start(sheets: SheetCount, size: SheetSize, leave_out: List<Int>) {
  _ = await Server.planning.start(sheets, size, leave_out) catch refusal {
    return toasts.show(refusal.message, kind: :error)
  }

  router.push("/playtest")
}

view PreviewedSheets(preview: Preview) {
  match preview {
    :refused(reason) => <p class="alert warning" role="status">{reason}</p>
    :sheets(sheets) => {
      bouts = sheets.sum(it => it.size).with_noun("bout", "bouts")
      <p class="muted" role="status">"{bouts} on {sheets.size.with_noun("sheet", "sheets")}"</p>
      <div class="sheets">
        for position, titles in sheets key position {
          <section class="card station" id="sheet-{position + 1}">
            <h2>"Sheet {position + 1}"</h2>
            <ol>
              for line, title in titles key line { <li>{title}</li> }
            </ol>
          </section>
        }
      </div>
    }
  }
}
