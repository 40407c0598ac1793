// What the screens share.
import avatar { Avatar }
import icons { Icon }
import router
import widgets/dialog
import widgets/menus
import widgets/toasts
import widgets/tooltips
import ../../src/account { Me }
import ../../src/fighters
import ../../src/people
import ./sign_in { SignInAgain }
import ./tab_memory

// Goes around every screen.
pub view Layout(children: view()) {
  <title>"Sparring Since the Change"</title>
  if Server.session_ended { <SignInAgain/> }

  // An invisible screen keeps its typing and its scroll position.
  <div class.signed-out={Server.session_ended}>children()</div>
  <dialog.ConfirmDialog/>
  <toasts.ToastList/>
  <tooltips.Tooltips/>

  // The last title wins, and the screen's may be private.
  if Server.session_ended { <title>"Sign in again"</title> }
}

// Goes around the screens that a visitor may open.
pub view Doorway(children: view()) in Layout { <main class="flow narrow">children()</main> }

// Goes around the screens that need an account.
pub view Shell(children: view()) in Layout {
  live me = await Server.account.me()

  task live { await Server.follow_changes() }

  // This is for a tab that's loaded on a screen outside Game. The Shell can't await the roster,
  // which someone who is waiting is refused.
  task remember {
    run while @me.is_on_team and tab_memory.remembered is none

    await next_draw()
    tab_memory.begin(await Server.fighters.list())
  }

  <div class="shell">
    <header>
      <a class="brand" href="/"><Icon name={icons.swords}/>"Sparring"</a>
      if @me.is_on_team { <Sections me={@me}/> }
      <AccountMenu me={@me}/>
    </header>
    <main class="flow">children()</main>
  </div>
}

// Goes around the screens that show the game. None is drawn before the tab has the versions.
pub view Game(children: view()) in Shell {
  live roster = await Server.fighters.list()

  task remember { tab_memory.begin(@roster) }

  children()
}

view Sections(me: Me) {
  <nav>
    <Section href="/" segment=""><Icon name={icons.grid_3x3}/>"Board"</Section>
    <Section href="/session" segment="session"><Icon name={icons.list_ordered}/>"Session"</Section>
    <Section href="/playtest" segment="playtest">
      <Icon name={icons.clipboard_list}/>"Playtest"
    </Section>
    <Section href="/fighters" segment="fighters"><Icon name={icons.swords}/>"Fighters"</Section>
    <Section href="/activity" segment="activity">
      <Icon name={icons.scroll_text}/>"Activity"
    </Section>
    if me.may_lead {
      <Section href="/people" segment="people">
        <Icon name={icons.users}/>"People"<WaitingCount/>
      </Section>
    }
  </nav>
}

view WaitingCount() {
  live everyone = Server.people.list()
  live waiting = @everyone?.count(person => person.is_waiting) else 0

  if @waiting > 0 {
    <span class="badge primary waiting-count">"{@waiting}"</span>
  }
}

view Section(segment: Str, children: view(), ...a) {
  <a aria-current={if (router.segments().first() else "") == segment { "page" }} ...>
    children()
  </a>
}

view AccountMenu(me: Me) {
  <div class="row">
    <menus.Menu class="ghost" aria-label="Account menu">
      view label() {
        <Avatar name={me.name}/>
        <span class="wide-only">{me.name}</span>
      }
      <menus.MenuLink href="/account">"Your account"</menus.MenuLink>
      <menus.MenuItem on.click={Server.sign_out("/")}>"Sign out"</menus.MenuItem>
    </menus.Menu>
  </div>
}

// Only Escape and the form's own buttons close it, so a stray click can't lose what was typed.
pub view FormDialog(title: Str, children: view(), on.close) {
  <dialog.AlertDialog role="dialog" aria-label={title} on.close={on.close()}>
    <h2>{title}</h2>
    children()
  </dialog.AlertDialog>
}

// An input and its label. If what's typed is refused, Stet puts the reason after the label, inside
// the div.
pub view Field(label: Str, ...input) {<div><label>{label} <input .../></label></div>}
