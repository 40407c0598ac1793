// Where a designer sizes a playtest, and starts it. It's a screen of its own, so that it's still
// there to say so if someone else starts one first.
import router
import widgets/toasts
import ../../share/sheets { max_sheet_size, max_sheets }
import ../../src/planning { Preview }
import ../../src/rows { SheetCount, SheetSize }
import ./layout { Game }

view PlanningScreen(
  edit sheets: SheetCount = 4,
  edit size: SheetSize = 10,
) at "/playtest/new" in Game {
  live preview = await Server.planning.preview(@sheets, @size)

  <title>"Plan a playtest"</title>
  <hgroup>
    <h1>"Plan a playtest"</h1>
    <p>
      "Each station gets a sheet. Start fixes the bouts and their versions as things then stand."
    </p>
  </hgroup>
  <div class="row planning">
    <label>
      "Sheets"
      <select value={edit @sheets}>
        for count in 1..=max_sheets { <option value="{count}">"{count}"</option> }
      </select>
    </label>
    <label>
      "Bouts a sheet"
      <select value={edit @size}>
        for count in 1..=max_sheet_size { <option value="{count}">"{count}"</option> }
      </select>
    </label>
    <button class="primary" on.click={await start(@sheets, @size)}>"Start"</button>
  </div>
  <PreviewedSheets preview={@preview}/>
}

// A refusal is only a toast, since the preview shows its reason for as long as that holds.
fn start(sheets: SheetCount, size: SheetSize) {
  _ = await Server.planning.start(sheets, size) catch refusal {
    return toasts.show(refusal.message, kind: :error)
  }

  router.push("/playtest")
}

view PreviewedSheets(preview: Preview) {
  match preview {
    :refused(reason) => <p class="alert warning" role="status">{reason}</p>
    :sheets(sheets) => {
      bouts = sheets.sum(it => it.size).with_noun("bout", "bouts")
      <p class="muted" role="status">"{bouts} on {sheets.size.with_noun("sheet", "sheets")}"</p>
      <div class="sheets">
        for position, titles in sheets key position {
          <section class="card station" id="sheet-{position + 1}">
            <h2>"Sheet {position + 1}"</h2>
            <ol>
              for line, title in titles key line { <li>{title}</li> }
            </ol>
          </section>
        }
      </div>
    }
  }
}
