// What someone sees in place of a screen that they can't open.
import calls { CallError }
import icons { Icon }
import ../../share/status { Status }
import ../../src/account
import ./sign_in { SignInForm }
import ./status_views { StatusIcon }

pub view Welcome() {
  <main class="welcome">
    <div class="stack">
      <Emblem/>
      <h1>"Sparring since the change"</h1>
      <p class="muted">
        "Which pairings have been played since either fighter was last changed, and which to play next."
      </p>
    </div>
    <SignInForm/>
  </main>
}

// A small board of three fighters, the second of whom has just been changed.
const emblem: [Status] = [
  :fresh, :outdated, :broken, :outdated, :outdated, :outdated, :broken, :outdated, :fresh,
]

view Emblem() {
  <div class="emblem" aria-hidden="true">
    for position, status in emblem key position {
      <span class="square" class.mirror={position % 4 == 0} data-status={status.name}>
        <StatusIcon status={status}/>
      </span>
    }
  </div>
}

// If they're signed in, this is drawn inside the Shell. That follows changes, so the screen that
// was refused opens by itself once a lead has let them in.
pub view Refusal(error: CallError) {
  if error.kind is :forbidden {
    <Forbidden message={error.message}/>
  } else {
    <DeadEnd message={error.message}/>
  }
}

view Forbidden(message: Str) {
  live me = Server.account.me()

  if @me?.is_on_team == false {
    <div class="empty">
      <Icon name={icons.door_closed}/>
      <h1>{message}</h1>
      <p>"They'll find you on their People screen. This page opens as soon as they do."</p>
    </div>
  } else {
    <DeadEnd message={message}/>
  }
}

view DeadEnd(message: Str) {
  <div class="empty"><h1>{message}</h1><a class="button" href="/">"Go to the board"</a></div>
}
