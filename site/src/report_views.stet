// One report, as it's listed.
import widgets/dialog
import widgets/relative_time { RelativeTime }
import ../../share/status { Status }
import ../../src/reports { ShownReport }
import ./links
import ./status_views { StatusIcon }

pub view ReportEntry(report: ShownReport) {
  live look: Status = if report.verdict is :sound { :fresh } else { :broken }

  <li class="entry report" class.withdrawn={report.withdrawn_by is not none} tabindex="-1">
    <span class="square" data-status={@look.name}><StatusIcon status={@look}/></span>
    <div>
      <h3><a href={links.pairing(report.played)}>"{report.verdict.label}: {report.title}"</a></h3>
      if not report.note.is_blank() { <p class="note">{report.note}</p> }
      <small>
        "{report.tester} · "
        <RelativeTime at={report.saved_at} is_past={true}/>
        if report.withdrawn_by is some(name) {
          " · withdrawn by {name}"
        } else if not report.is_current {
          " · superseded by a change"
        }
      </small>
    </div>
    if report.may_withdraw { <WithdrawButton report={report}/> }
  </li>
}

// A report can't be edited, so its id is all that this decision depends on.
view WithdrawButton(report: ShownReport) {
  <button
    class="ghost small"
    aria-label="Withdraw {report.tester}'s report on {report.title}"
    on.click={
      detail = "It stays in the history, but stops counting on the board. This can't be undone."
      if await dialog.confirm(
        "Withdraw this report?",
        detail,
        accept: "Withdraw it",
        is_destructive: true,
      ) {
        await Server.reports.withdraw(report.id)
      }
    }
  >
    "Withdraw"
  </button>
}
