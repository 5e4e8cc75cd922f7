// The frames that go around the screens.
import avatar { Avatar }
import icons { Icon }
import router
import widgets/dialog
import widgets/menus
import widgets/toasts
import ../../src/account { Me }
import ../../src/desk
import ../../src/event
import ../../src/sample
import ./sign_in { SignInAgain }

// Goes around every screen.
view Layout(children: view()) {
  <title>"Charging Test Day"</title>
  if Server.session_ended { <SignInAgain/> }

  // An invisible screen keeps its typing and its scroll position.
  <div class="site-frame" class.signed-out={Server.session_ended}>children()</div>
  <dialog.ConfirmDialog/>
  <toasts.ToastList/>

  // The last title wins, and the screen's may be private.
  if Server.session_ended { <title>"Sign in again"</title> }
}

// Goes around the screens that need no account.
pub view Lobby(children: view()) in Layout {
  <main class="flow narrow lobby">children()</main>
}

// Goes around the screens for people who have signed in.
pub view Shell(children: view()) in Layout {
  live me = await Server.account.me()
  live about = await Server.event.about()
  live jobs = await Server.desk.jobs()
  live pressing = @jobs.count(job => job.chore.holds_others_up)

  task live { await Server.follow_changes() }

  <div class="shell">
    <header>
      <a class="brand" href="/"><Icon name={icons.plug_zap}/>"Charging Test Day"</a>
      <nav>
        <a href="/" aria-current={current("")}><Icon name={icons.layout_grid}/>"Scoreboard"</a>
        <a href="/to-do" aria-current={current("to-do")}>
          <Icon name={icons.signature}/>
          "To do"
          if @pressing > 0 { <span class="count">"{@pressing}"</span> }
        </a>
        <a href="/rounds" aria-current={current("rounds")}>
          <Icon name={icons.list_ordered}/>"Rounds"
        </a>
        <a href="/faults" aria-current={current("faults")}>
          <Icon name={icons.triangle_alert}/>"Faults"
        </a>
        <a href="/teams" aria-current={current("teams")}><Icon name={icons.car_front}/>"Teams"</a>
      </nav>
      <AccountMenu me={@me}/>
    </header>
    <main class="flow">
      if @about.is_sample {
        <SampleBanner is_organizer={@me.is_organizer} is_closed={@about.is_closed}/>
      }
      if @about.is_closed {
        <p class="banner">"The event has closed. These results are final."</p>
      }
      children()
    </main>
  </div>
}

fn current(section: Str) -> Literal? {
  if (router.segments().first() else "") == section { "page" } else { none }
}

view AccountMenu(me: Me) {
  <menus.Menu class="ghost account" aria-label="Your account">
    view label() {
      <Avatar name={me.name}/>
      <span class="wide-only">{me.name}<small>{me.team?.name else me.role.name}</small></span>
    }
    if me.is_organizer {
      <menus.MenuLink href="/event">"Event settings"</menus.MenuLink>
    }
    if me.is_official { <menus.MenuLink href="/people">"People"</menus.MenuLink> }
    <menus.MenuLink href="/account">"Your password"</menus.MenuLink>
    <menus.MenuItem on.click={Server.sign_out("/")}>"Sign out"</menus.MenuItem>
  </menus.Menu>
}

view SampleBanner(is_organizer: Bool, is_closed: Bool) {
  fn clear() {
    detail = "Every team, machine and result goes, including any added since. Accounts stay."
    if await dialog.confirm(
      "Clear the sample event?",
      detail: detail,
      accept: "Clear everything",
      is_destructive: true,
    ) {
      await Server.sample.clear()
      router.push("/")
    }
  }

  <p class="banner">
    "This is a sample event, with made-up teams. "
    if is_organizer and is_closed {
      <a href="/event">"Reopen the event first to clear it."</a>
    } else if is_organizer {
      <button class="link" on.click={await clear()}>"Clear the sample"</button>
    }
  </p>
}
