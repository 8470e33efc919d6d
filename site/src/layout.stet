// What the screens share.
import avatar { Avatar }
import icons { Icon }
import router
import widgets/dialog
import widgets/toasts
import ../../src/account
import ./mushroom { Mushroom }
import ./sign_in { SignInAgain }

// Goes around every screen, including the sign-in form.
pub view Layout(children: view()) {
  <title>"Living Culture Lending Library"</title>
  if Server.session_ended { <SignInAgain/> }

  // An invisible screen keeps its typing and its scroll position.
  <div class.signed-out={Server.session_ended}>children()</div>
  <dialog.ConfirmDialog/>
  <toasts.ToastList/>

  // The last title wins, and the screen's may be private.
  if Server.session_ended { <title>"Sign in again"</title> }
}

// Goes around the screens that need no account.
pub view Lobby(children: view()) in Layout { <FrontDoor>children()</FrontDoor> }

pub view FrontDoor(children: view()) {
  <main class="flow narrow">
    <div class="masthead">
      <div class="specimens">
        <Mushroom habit={:shelf} tint={:slate}/>
        <Mushroom habit={:cap} tint={:brown}/>
        <Mushroom habit={:cluster} tint={:amber}/>
      </div>
      <p class="masthead-title">"Living Culture Lending Library"</p>
      <p class="muted">"Borrow a mushroom culture, and repay it with fresh plates."</p>
    </div>
    children()
  </main>
}

// Goes around the screens that need an account.
pub view Shell(children: view()) in Layout {
  live me = await Server.account.me()
  live section = router.segments().first() else ""

  task live { await Server.follow_changes() }

  <div class="shell">
    <header>
      <a class="brand" href="/"><Icon name={icons.sprout}/>"Living Culture"</a>
      <nav>
        <a href="/" aria-current={if @section is "" | "strains" { "page" }}>
          <Icon name={icons.book_open}/>
          "Catalog"
        </a>
        <a href="/plates" aria-current={if @section == "plates" { "page" }}>
          <Icon name={icons.scroll_text}/>
          "Register"
        </a>
        <a href="/bench" aria-current={if @section == "bench" { "page" }}>
          <Icon name={icons.flask_conical}/>
          "My bench"
        </a>
        <a href="/notices" aria-current={if @section == "notices" { "page" }}>
          <Icon name={icons.bell}/>
          "Notices"
          if @me.unread_count > 0 { <span class="count">"{@me.unread_count}"</span> }
        </a>
        if @me.is_keeper {
          <a href="/desk" aria-current={if @section is "desk" | "holds" | "people" { "page" }}>
            <Icon name={icons.stamp}/>
            "Desk"
            if @me.report_count > 0 { <span class="count">"{@me.report_count}"</span> }
          </a>
        }
      </nav>
      <a class="row account-link" href="/account" aria-label="Your account">
        <Avatar name={@me.name}/>
        <span class="wide-only">{@me.name}</span>
      </a>
    </header>
    <main class="flow">children()</main>
  </div>
}

// An input and its label. If what's typed is refused, Stet puts the reason after the label, inside
// the div.
pub view Field(label: Str, ...input) {<div><label>{label} <input .../></label></div>}
