// What the screens share.
import avatar { Avatar }
import drafts
import icons { Icon }
import notices { Notices }
import router
import widgets/dialog
import widgets/menus
import widgets/toasts
import ../../share/direction { isolated }
import ../../src/account
import ./sign_in { SignInAgain }

// Goes around every screen.
pub view Layout(children: view()) {
  <title>"Projects Your Bench Can Build"</title>
  if Server.session_ended { <SignInAgain/> }

  // An invisible screen keeps its typing and its scroll position.
  <div class.signed-out={Server.session_ended}>
    children()
    <dialog.ConfirmDialog/>
    <toasts.ToastList/>
  </div>

  // The last title wins, and the screen's may be private.
  if Server.session_ended { <title>"Sign in again"</title> }
}

// Goes around the screens that need no account.
pub view Narrow(children: view()) in Layout { <main class="flow narrow">children()</main> }

// Goes around the members' screens.
pub view Shell(children: view()) in Layout {
  live name = await Server.account.my_name()
  live is_editor = await Server.account.is_editor()

  // This is what keeps an open plan up to date when someone else changes a post.
  task live { await Server.follow_changes() }

  <div class="shell">
    <header>
      <a class="brand" href="/"><Icon name={icons.pencil_ruler}/>"Your Bench Can Build"</a>
      <nav>
        <NavLink href="/" section="" icon={icons.layout_grid} label="Board"/>
        <NavLink href="/bench" section="bench" icon={icons.hammer} label="My bench"/>
        <NavLink href="/list" section="list" icon={icons.bookmark} label="My list"/>
        if @is_editor {
          <NavLink
            href="/operations"
            section="operations"
            icon={icons.list_checks}
            label="Operations"
          />
        }
      </nav>
      <div class="row"><AccountMenu name={@name} is_editor={@is_editor}/></div>
    </header>
    <main class="flow">
      children()
      <drafts.UnsavedDrafts/>
    </main>
  </div>
}

view NavLink(section: Str, icon: icons.Drawing, label: Str, ...a) {
  live is_current = (router.segments().first() else "") == section

  <a aria-current={if @is_current { "page" }} ...>
    <Icon name={icon}/> {label}
  </a>
}

view AccountMenu(name: Str, is_editor: Bool) {
  <menus.Menu class="ghost" aria-label={name}>
    view label() {
      <Avatar name={name}/>
      <span class="wide-only account-name">{name}</span>
    }
    <menus.MenuLink href="/account">"Your account"</menus.MenuLink>
    if is_editor { <menus.MenuLink href="/people">"People"</menus.MenuLink> }
    <menus.MenuItem on.click={Server.sign_out("/")}>"Sign out"</menus.MenuItem>
  </menus.Menu>
}

// An input and its label. If what's typed is refused, Stet puts the reason after the label, inside
// the div.
pub view Field(label: Str, ...input) {<div><label>{label} <input .../></label></div>}

// When someone else has changed a field, Stet quotes their text in the middle of a sentence. This
// draws that notice where the text has to be isolated, and leaves the rest to Stet.
pub view ChangedElsewhere() {
  <Notices>
    view show(notice) {
      (before, some(rest)) = notice.text.cut_text("“") else return
      (theirs, some(after)) = rest.cut_last_text("”") else return
      if notice.kind is not :changed_elsewhere or isolated(theirs) == theirs { return }
      <p class="field-error">"{before}“{isolated(theirs)}”{after}"</p>
      <notices.Buttons notice={notice}/>
    }
  </Notices>
}
