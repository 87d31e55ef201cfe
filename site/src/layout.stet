// What the screens share.
import avatar { Avatar }
import icons { Icon }
import tab
import widgets/dialog
import widgets/toasts
import ../../src/account
import ./how_to_play { HowToPlay }
import ./sign_in { SignInAgain }

// Goes around every screen.
pub view Layout(children: view()) {
  <title>"Getting Warmer"</title>
  if Server.session_ended { <SignInAgain/> }

  // An invisible screen keeps its typing and its scroll position.
  <div class.signed-out={Server.session_ended}>children()</div>
  <dialog.ConfirmDialog/>
  <toasts.ToastList/>

  // The last title wins, and the screen's may be private.
  if Server.session_ended { <title>"Sign in again"</title> }
}

// Goes around the screens that need an account.
pub view Shell(children: view()) in Layout {
  live name = await Server.account.my_name()
  var shows_rules = false

  task live { await Server.follow_changes() }

  // This lets a hidden tab's title say when it's the user's turn.
  task watch_while_hidden {
    run while not tab.visible

    loop {
      await sleep(15s)
      Server.refresh()
    }
  }

  <div class="shell">
    <header>
      <a class="brand" href="/"><Icon name={icons.flame}/>"Getting Warmer"</a>
      <div class="row end">
        <button class="ghost icon" aria-label="How to play" on.click={@shows_rules = true}>
          <Icon name={icons.circle_question_mark}/>
        </button>
        <a class="account" href="/account" aria-label="Your account">
          <Avatar name={@name}/>
          <span class="wide-only">{@name}</span>
        </a>
        <button class="ghost small" on.click={Server.sign_out("/")}>"Sign out"</button>
      </div>
    </header>
    children()
  </div>
  if @shows_rules {
    <dialog.Dialog aria-label="How to play" on.close={@shows_rules = false}>
      <HowToPlay/>
      <footer><button on.click={@shows_rules = false}>"Got it"</button></footer>
    </dialog.Dialog>
  }
}

pub view NarrowShell(children: view()) in Shell { <main class="flow narrow">children()</main> }

// Goes around the forms that a visitor may use.
pub view VisitorLayout(children: view()) in Layout { <main class="flow narrow">children()</main> }

// An input and its label. If what's typed is refused, Stet puts the reason after the label, inside
// the div.
pub view Field(label: Str, ...input) {<div><label>{label} <input .../></label></div>}
