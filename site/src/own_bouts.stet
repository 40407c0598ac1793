// The bouts that this tester has taken, at the versions that they were shown then.
import widgets/relative_time { RelativeTime }
import ../../src/bouts { OwnBout }
import ./links { Next }

pub view OwnBouts(taken: List<OwnBout>, then: Next) {
  if not taken.is_empty() {
    <section class="card own-bouts">
      <h2>"You're playing"</h2>
      <ul class="timeline">
        for bout in taken { <OwnBoutLine bout={bout} then={then}/> }
      </ul>
    </section>
  }
}

view OwnBoutLine(bout: OwnBout, then: Next) {
  <li class="entry" tabindex="-1">
    <div>
      <h3><a href={links.pairing(bout.matchup)}>{bout.title}</a></h3>
      <small>
        "Taken " <RelativeTime at={bout.taken_at} is_past={true}/>
        if not bout.is_current {
          <span class="warning">" · a fighter has been changed since"</span>
        }
      </small>
    </div>
    <span class="row">
      <button
        class="ghost small"
        aria-label="Put back {bout.title}"
        on.click={await Server.bouts.put_back(bout.matchup.pairing())}
      >
        "Put back"
      </button>
      <a
        class="button primary small"
        href={links.check_in(bout.matchup, then: then)}
        aria-label="Check in {bout.title}"
      >
        "Check in"
      </a>
    </span>
  </li>
}
