// What the screens share.
import icons { Icon }
import router
import widgets/dialog
import widgets/toasts
import ../../src/account
import ../../src/tellers { Reason }
import ./sign_in { SignInAgain }

// Goes around every screen.
pub view Layout(children: view()) {
  <title>"Scrutiny"</title>
  if Server.session_ended { <SignInAgain/> }

  // An invisible screen keeps its typing and its scroll position.
  <div class.signed-out={Server.session_ended}>
    children()
    <dialog.ConfirmDialog/>
    <toasts.ToastList/>
  </div>

  // The last title wins, and the screen's may be private.
  if Server.session_ended { <title>"Sign in again"</title> }
}

// Goes around the screens that need no account.
pub view Porch(children: view()) in Layout { <main class="flow narrow porch">children()</main> }

// Goes around the screens that need one.
pub view Shell(children: view()) in Layout {
  live name = await Server.account.my_name()
  live is_secretary = await Server.account.is_secretary()

  task live { await Server.follow_changes() }

  <div class="shell">
    <header>
      <a class="brand" href="/"><Icon name={icons.church}/>"Scrutiny"</a>
      <nav>
        <a href="/" aria-current={current("")}><Icon name={icons.vote}/>"Chapter"</a>
        <a href="/rules" aria-current={current("rules")}><Icon name={icons.scale}/>"Rules"</a>
        <a href="/roll" aria-current={current("roll")}><Icon name={icons.users}/>"Roll"</a>
        <a href="/records" aria-current={current("records")}>
          <Icon name={icons.scroll_text}/>"Records"
        </a>
        if @is_secretary {
          <a href="/people" aria-current={current("people")}>
            <Icon name={icons.key_round}/>"Accounts"
          </a>
        }
      </nav>
      <div class="row">
        <a class="my-name" href="/account">{@name}</a>
        // This waits for unfinished saves itself, and holds even if the tab is closed meanwhile.
        <button class="ghost small" on.click={Server.sign_out("/")}>"Sign out"</button>
      </div>
    </header>
    <main class="flow">children()</main>
  </div>
}

fn current(section: Str) -> Literal? {
  if (router.segments().first() else "") == section { "page" } else { none }
}

// An input and its label. If what's typed is refused, Stet puts the reason after the label, inside
// the div.
pub view Field(label: Str, ...input) {<div><label>{label} <input .../></label></div>}

// Cancel is inside the form, so that it can't be pressed while a save is on its way.
pub view DialogButtons(accept: Str = "Save", on.cancel) {
  <footer>
    <button type="button" on.click={on.cancel()}>"Cancel"</button>
    <button class="primary">{accept}</button>
  </footer>
}

// Says what the chapter is waiting for.
pub view Notice(icon: icons.Drawing, title: Str, children: view()) {
  <div class="notice" role="status">
    <Icon name={icon}/>
    <h3>{title}</h3>
    <p class="muted">children()</p>
  </div>
}

// Asks for a reason to put in the minutes.
pub view ReasonDialog(title: Str, accept: Str, children: view(), on.accept: Reason, on.close) {
  <dialog.Dialog aria-label={title} on.close={on.close()}>
    <h2>{title}</h2>
    <form
      on.submit={
        await on.accept(form)
        on.close()
      }
    >
      <p class="muted">children()</p>
      <div><label>"Reason" <textarea name="value" required autofocus></textarea></label></div>
      <DialogButtons accept={accept} on.cancel={on.close()}/>
    </form>
  </dialog.Dialog>
}
