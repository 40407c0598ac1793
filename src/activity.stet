// The team's changes and reports, newest first. A page's `next` is the following page's `before`.
import server/backend { User }
import ./changes { ShownChange }
import ./reports { ShownReport }
import ./state { State, teammate }

pub type Entry = change(ShownChange) | report(ShownReport)
pub data ActivityPage { entries: List<Entry>, next: Text? }

pub table Feed | label: Str {
  changes      | "Changes"
  reports      | "Reports"
}

const page_size = 30

export query page(user: User, db: State, feed: Feed, before: Text) -> ActivityPage {
  viewer = teammate(user)
  match feed {
    :changes => {
      found = db.recent_changes(viewer, before, page_size)
      entries = found.items.map(((side, it)) => Entry.change(changes.shown(db, viewer, side, it)))
      ActivityPage { entries, next: found.next }
    }
    :reports => {
      found = db.recent_reports(viewer, before, page_size)
      entries = found.items.map(((id, it)) => Entry.report(reports.shown(db, viewer, id, it)))
      ActivityPage { entries, next: found.next }
    }
  }
}
