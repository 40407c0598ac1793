// One half of the check-in form: a fighter, the version that was played, and what changed in it.
import widgets/relative_time { RelativeTime }
import ../../share/pairing { Side, Version }
import ../../src/changes { ShownChange }
import ../../src/fighters { ListedFighter }
import ./shown_versions { Pick }
import ./tab_memory { Remembered }

// `on.name` has a fighter's id, and `on.choose` a version of the fighter that's named already. The
// second corner of a mirror match `is_repeat`, and leaves any question to the first.
pub view Corner(
  label: Str,
  roster: List<ListedFighter>,
  pick: Pick?,
  remembered: Remembered,
  is_repeat: Bool = false,
  on.name: Int,
  on.choose: Side,
) {
  live named = roster.first_where(fighter => fighter.id == pick?.fighter)

  <div class="corner card stack">
    <label>
      "{label} fighter"
      <select value={@named?.id} on.change={if value is some(id) { on.name(id) }} required>
        if @named is none { <option value="">"Choose…"</option> }
        for fighter in roster if not fighter.is_retired or fighter.id == pick?.fighter {
          <option value="{fighter.id}">{fighter.name}</option>
        }
      </select>
    </label>
    if @named is some(fighter) {
      // Without a key, a choice that the page kept through a reload would go to the next fighter.
      <VersionChoice
        key={fighter.id}
        fighter={fighter}
        played={pick?.version}
        label={label}
        on.choose={on.choose(Side { fighter: fighter.id, version: value })}
      />
      if pick?.version is some(played) {
        <PlayedVersion fighter={fighter} played={played}/>
      } else if not is_repeat {
        <Question fighter={fighter} since={remembered.version(fighter.id)}/>
      }
    }
  </div>
}

view VersionChoice(fighter: ListedFighter, played: Version?, label: Str, on.choose: Version) {
  <label>
    "Version played"
    <select
      aria-label="{label} fighter's version"
      value={played}
      on.change={if value is some(version) { on.choose(version) }}
      required
    >
      if played is none { <option value="">"Choose…"</option> }
      for version in reverse 1..=fighter.version {
        <option value="{version}">
          if version == fighter.version { "v{version} (latest)" } else { "v{version}" }
        </option>
      }
    </select>
  </label>
}

view Question(fighter: ListedFighter, since: Version) {
  live history = Server.changes.of_fighter(fighter.id)

  <p class="alert warning" role="status">
    "{fighter.name} was changed while this page was open. Which version did you play?"
  </p>
  if @history is some(changes) {
    for change in changes if change.side.version > since {
      <Note change={change}>"v{change.side.version} · "</Note>
    }
  }
}

// A tester who has just finished sparring may have begun before a change that's this new.
const longest_bout = 1h

view PlayedVersion(fighter: ListedFighter, played: Version) {
  live history = Server.changes.of_fighter(fighter.id)
  var opened_at = Clock.now()

  if @history?.first_where(change => change.side.version == played) is some(change) {
    <Note change={change}/>
  }
  if played < fighter.version {
    <p class="alert warning" role="status">
      "{fighter.name} is now at v{fighter.version}. Your report will be saved for v{played}, unless you choose another version."
    </p>
  } else if fighter.version > 1 and @opened_at - fighter.changed_at < longest_bout {
    <p class="alert">
      "v{fighter.version} is less than an hour old. If you played before it was posted, choose v{fighter.version - 1}."
    </p>
  }
}

view Note(change: ShownChange, children: view()) {
  <div>
    <p class="note">{change.note}</p>
    <small class="muted">
      children()
      "{change.author} · "
      <RelativeTime at={change.posted_at} is_past={true}/>
    </small>
  </div>
}
