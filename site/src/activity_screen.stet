// What the team has posted, for catching up.
import router
import widgets/tabs
import ../../src/activity { Entry, Feed }
import ./change_views { ChangeEntry }
import ./layout { Game }
import ./report_views { ReportEntry }

view ActivityScreen(feed: Feed = :changes, before: Text = "") at "/activity" in Game {
  live page = await Server.activity.page(feed, before)

  <title>"Activity"</title>
  <div class="activity stack">
    <h1>"Activity"</h1>
    <tabs.Tabs
      id="feed"
      aria-label="Activity"
      items={Feed.all}
      selected={feed}
      on.select={router.step("/activity?feed={value.name}")}
    >
      view label(tab) { {tab.label} }
    </tabs.Tabs>
    <tabs.Panel id="feed">
      if @page.entries.is_empty() { <p class="empty">"There are no {feed.name} yet."</p> }
      <ol class="timeline">
        for entry in @page.entries key key_of(entry) {
          match entry {
            :change(change) => <ChangeEntry change={change}/>
            :report(report) => <ReportEntry report={report}/>
          }
        }
      </ol>
    </tabs.Panel>
    <nav class="row" aria-label="Pages">
      if not before.is_empty() { <a href="/activity?feed={feed.name}">"Newest"</a> }
      if @page.next is some(next) {
        <a class="end" href="/activity?feed={feed.name}&before={next}">"Older"</a>
      }
    </nav>
  </div>
}

fn key_of(entry: Entry) -> Text {
  match entry {
    :change(change) => "{change.side.fighter} v{change.side.version}"
    :report(report) => report.id
  }
}
