// What the screens share.
import avatar { Avatar }
import icons { Icon }
import router
import widgets/dialog
import widgets/toasts
import widgets/tooltips
import ../../src/account { Me }
import ../../src/publishing
import ./sign_in { SignInAgain }

// Goes around every screen.
pub view Layout(children: view()) {
  <title>"Resting the Campsites"</title>
  if Server.session_ended { <SignInAgain/> }

  // An invisible screen keeps its typing and its scroll position.
  <div class.signed-out={Server.session_ended}>children()</div>
  <dialog.ConfirmDialog/>
  <toasts.ToastList/>
  <tooltips.Tooltips/>

  // The last title wins, and the screen's may be private.
  if Server.session_ended { <title>"Sign in again"</title> }
}

// For the screens that have nothing but a form or a message.
pub view Narrow(children: view()) in Layout { <main class="flow narrow">children()</main> }

pub view Shell(children: view()) in Layout {
  live me = await Server.account.me()

  // Shows what everyone else has done meanwhile.
  task live { await Server.follow_changes() }

  <div class="shell">
    <header>
      <a class="brand" href="/"><Icon name={icons.tent_tree}/>"Resting the Campsites"</a>
      <nav>
        <a href="/" aria-current={current("")}><Icon name={icons.calendar_range}/>"Calendar"</a>
        <a href="/closures" aria-current={current("closures")}>
          <Icon name={icons.tent}/>"Closures"
        </a>
        <a href="/trails" aria-current={current("trails")}><Icon name={icons.route}/>"Trails"</a>
        if @me?.is_officer == true {
          <ReviewLink/>
          <a href="/park" aria-current={current("park")}><Icon name={icons.trees}/>"Park"</a>
          <a href="/people" aria-current={current("people")}><Icon name={icons.users}/>"People"</a>
        }
      </nav>
      <AccountLinks me={@me}/>
    </header>
    <main class="flow">children()</main>
  </div>
}

fn current(section: Str) -> Literal? {
  if (router.segments().first() else "") == section { "page" } else { none }
}

view ReviewLink() {
  live waiting = Server.publishing.waiting()
  live count = @waiting?.size else 0

  <a href="/review" aria-current={current("review")}>
    <Icon name={icons.stamp}/>"To publish"
    if @count > 0 { <span class="badge warning waiting">"{@count}"</span> }
  </a>
}

view AccountLinks(me: Me?) {
  <div class="row">
    if me is some(member) {
      <a class="account" href="/account" aria-label="Your account">
        <Avatar name={member.name}/>
        <span class="wide-only">{member.name}</span>
      </a>
      <button class="ghost small" on.click={Server.sign_out("/")}>"Sign out"</button>
    } else {
      <a class="button ghost small" href="/sign-in">"Staff sign-in"</a>
    }
  </div>
}

// An input and its label. If what's typed is refused, Stet puts the reason after the label, inside
// the div.
pub view Field(label: Str, ...input) {<div><label>{label} <input .../></label></div>}
