// The bouts that this tester has taken, at the versions that they were shown then.
import widgets/relative_time { RelativeTime }
import ../../share/pairing { Matchup }
import ../../src/bouts { OwnBout }
import ./bout_views { CheckInLink, TakeButton }
import ./links { Next }

// The one that they've taken on this matchup's pairing, which may be at other versions.
pub fn own_bout_on(taken: [OwnBout], matchup: Matchup) -> read OwnBout? {
  taken.first_where(bout => bout.matchup.pairing() == matchup.pairing())
}

pub view OwnBouts(taken: List<OwnBout>, then: Next) {
  if not taken.is_empty() {
    <section class="card own-bouts">
      <h2>"You're playing"</h2>
      <ul class="timeline">
        for bout in taken { <OwnBoutLine bout={bout} then={then}/> }
      </ul>
    </section>
  }
}

view OwnBoutLine(bout: OwnBout, then: Next) {
  <li class="entry" tabindex="-1">
    <div>
      <h3><a href={links.pairing(bout.matchup)}>{bout.title}</a></h3>
      <small>
        "Taken " <RelativeTime at={bout.taken_at} is_past={true}/>
        if not bout.is_current {
          <span class="warning">" · a fighter has been changed since"</span>
        }
      </small>
    </div>
    <span class="row">
      <TakeButton class="ghost small" matchup={bout.matchup} title={bout.title} is_taken={true}/>
      <CheckInLink
        class="button primary small"
        matchup={bout.matchup}
        title={bout.title}
        then={then}
      />
    </span>
  </li>
}
