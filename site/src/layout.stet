// The frames that go around the screens.
import avatar { Avatar }
import drafts
import icons { Icon }
import router
import widgets/dialog
import widgets/toasts
import ../../src/account
import ./sign_in { SignInAgain }

const app_name = "The Shared Ash Layers"

// Goes around every screen.
pub view Layout(children: view()) {
  <title>{app_name}</title>
  if Server.session_ended { <SignInAgain/> }

  // An invisible screen keeps its typing and its scroll position.
  <div class.signed-out={Server.session_ended}>children()</div>
  <dialog.ConfirmDialog/>
  <toasts.ToastList/>

  // The last title wins, and the screen's may be private.
  if Server.session_ended { <title>"Sign in again"</title> }
}

// What a visitor sees around the forms that get them in.
pub view Doorway(children: view()) {
  <div class="doorway">
    <aside>
      <p class="doorway-name">{app_name}</p>
      <p>"One register of dated ash, and every lake core that rests on it."</p>
    </aside>
    <main class="flow narrow">children()</main>
  </div>
}

// Goes around the screens for people in the group.
pub view Shell(children: view()) in Layout {
  live me = await Server.account.me()

  task live { await Server.follow_changes() }

  <div class="shell">
    <header>
      <a class="brand" href="/"><Icon name={icons.layers}/>"Ash Layers"</a>
      <nav>
        <SectionLink href="/" icon={icons.chart_no_axes_column}>"Overview"</SectionLink>
        <SectionLink href="/markers" icon={icons.mountain}>"Markers"</SectionLink>
        <SectionLink href="/cores" icon={icons.cylinder}>"Cores"</SectionLink>
        <SectionLink href="/revisions" icon={icons.git_compare_arrows}>"Revisions"</SectionLink>
        if @me.is_curator {
          <SectionLink href="/people" icon={icons.users}>"People"</SectionLink>
        }
      </nav>
      <div class="row">
        <a class="account" href="/account" aria-label="Your account">
          <Avatar name={@me.name}/>
          <span class="wide-only">{@me.name}</span>
        </a>
        <button class="ghost small" on.click={Server.sign_out("/")}>"Sign out"</button>
      </div>
    </header>
    <main class="flow">
      <drafts.UnsavedDrafts/>
      children()
    </main>
  </div>
}

view SectionLink(href: Href, icon: icons.Drawing, children: view()) {
  is_current = "/{router.segments().first() else ""}" == "{href}"

  <a href={href} aria-current={if is_current { "page" }}>
    <Icon name={icon}/>children()
  </a>
}

// An input and its label. If what's typed is refused, Stet puts the reason after the label, inside
// the div.
pub view Field(label: Str, ...input) {<div><label>{label} <input .../></label></div>}
