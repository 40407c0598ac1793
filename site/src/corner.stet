// One half of the check-in form: a fighter, the version that was played, and what changed in it.
import widgets/relative_time { RelativeTime }
import ../../share/pairing { Side, Version }
import ../../src/changes
import ../../src/fighters { ListedFighter }

// `on.name` has a fighter's id, and `on.choose` a version of the fighter that's named already.
pub view Corner(
  label: Str,
  roster: List<ListedFighter>,
  side: Side?,
  on.name: Int,
  on.choose: Side,
) {
  live chosen = roster.first_where(fighter => fighter.id == side?.fighter)

  <div class="corner card stack">
    <label>
      "{label} fighter"
      <select value={@chosen?.id} on.change={if value is some(id) { on.name(id) }} required>
        if @chosen is none { <option value="">"Choose…"</option> }
        for fighter in roster if not fighter.is_retired or fighter.id == side?.fighter {
          <option value="{fighter.id}">{fighter.name}</option>
        }
      </select>
    </label>
    if @chosen is some(fighter) and side is some(played) {
      <VersionChoice fighter={fighter} played={played} label={label} on.choose={on.choose(value)}/>
    }
  </div>
}

// A tester who has just finished sparring may have begun before a change that's this new.
const longest_bout = 1h

view VersionChoice(fighter: ListedFighter, played: Side, label: Str, on.choose: Side) {
  live history = Server.changes.of_fighter(fighter.id)
  var opened_at = Clock.now()

  <label>
    "Version played"
    <select
      aria-label="{label} fighter's version"
      value={played.version}
      on.change={on.choose(Side { fighter: fighter.id, version: value })}
    >
      for version in reverse 1..=fighter.version {
        <option value="{version}">
          if version == fighter.version { "v{version} (latest)" } else { "v{version}" }
        </option>
      }
    </select>
  </label>
  if @history?.first_where(change => change.side == played) is some(change) {
    <div>
      <p class="note">{change.note}</p>
      <small class="muted">
        "{change.author} · " <RelativeTime at={change.posted_at} is_past={true}/>
      </small>
    </div>
  }
  if played.version < fighter.version {
    <p class="alert warning" role="status">
      "{fighter.name} is now at v{fighter.version}. Your report will be saved for v{played.version}, unless you choose another version."
    </p>
  } else if fighter.version > 1 and @opened_at - fighter.changed_at < longest_bout {
    <p class="alert">
      "v{fighter.version} is less than an hour old. If you played before it was posted, choose v{fighter.version - 1}."
    </p>
  }
}
