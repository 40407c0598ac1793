// A status always has a shape as well as a color, so that it can be read without the color.
import icons { Icon }
import widgets/relative_time { RelativeTime }
import ../../share/status { Status }
import ../../src/standing { Standing }

pub view StatusIcon(status: Status) {
  match status {
    :fresh => <Icon name={icons.check}/>
    :outdated => <Icon name={icons.hourglass}/>
    :broken => <Icon name={icons.x}/>
    :never_tried => <Icon name={icons.minus}/>
  }
}

pub view StandingIcon(standing: Standing) {
  if standing.has_fix_to_confirm {
    <Icon name={icons.wrench}/>
  } else {
    <StatusIcon status={standing.status}/>
  }
}

pub view StandingSquare(standing: Standing) {
  <span
    class="square"
    class.was-broken={standing.has_fix_to_confirm}
    data-status={standing.status.name}
    role="img"
    aria-label={describe(standing)}
  >
    <StandingIcon standing={standing}/>
  </span>
}

pub fn describe(standing: Standing) -> Str {
  if standing.has_fix_to_confirm { "Outdated, was broken" } else { standing.status.label }
}

pub view LastPlayed(standing: Standing) {
  if standing.last_played is some(moment) {
    "Last played " <RelativeTime at={moment} is_past={true}/>
  } else {
    "Never tried"
  }
}
