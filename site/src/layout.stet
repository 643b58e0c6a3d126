// What the screens share.
import avatar { Avatar }
import calls { CallError }
import icons { Icon }
import router
import widgets/dialog
import widgets/toasts
import widgets/tooltips
import ./sign_in { SignInAgain }
import ../../src/account

// Goes around every screen.
pub view Layout(children: view()) {
  <title>"Your Worst Possible Exam"</title>
  if Server.session_ended { <SignInAgain/> }

  // An invisible screen keeps its typing and its scroll position.
  <div class.signed-out={Server.session_ended}>children()</div>
  <dialog.ConfirmDialog/>
  <toasts.ToastList/>
  <tooltips.Tooltips/>

  // The last title wins, and the screen's may be private.
  if Server.session_ended { <title>"Sign in again"</title> }
}

// Goes around a form that a visitor may use.
pub view NarrowPage(children: view()) in Layout { <main class="flow narrow">children()</main> }

// Goes around the screens that need an account.
pub view Shell(children: view()) in Layout {
  live me = await Server.account.me()

  // Shows what everyone else has done meanwhile.
  task live { await Server.follow_changes() }

  <div class="shell">
    <header>
      <a class="brand" href="/" aria-label="Worst Possible Exam">
        <Icon name={icons.satellite}/>
        <span>"Worst Possible Exam"</span>
      </a>
      <nav>
        if @me.is_instructor {
          <NavLink section="class" icon={icons.users} label="Class"/>
          <NavLink section="pool" icon={icons.library_big} label="Pool"/>
          <NavLink section="people" icon={icons.contact} label="People"/>
        } else {
          <NavLink section="progress" icon={icons.orbit} label="Progress"/>
        }
        <NavLink section="practice" icon={icons.radio_tower} label="Practice"/>
        <NavLink section="recheck" icon={icons.moon_star} label="Recheck"/>
        <NavLink section="exam" icon={icons.clipboard_check} label="Mock exam"/>
      </nav>
      <div class="row">
        <a class="account" href="/account" aria-label="Your account">
          <Avatar name={@me.name}/>
          <span class="wide-only">{@me.name}</span>
        </a>
        <button class="ghost small" on.click={Server.sign_out("/")}>"Sign out"</button>
      </div>
    </header>
    <main class="flow">children()</main>
  </div>
}

view NavLink(section: Str, icon: icons.Drawing, label: Str) {
  <a href="/{section}" aria-current={if router.segments().first() == section { "page" }}>
    <Icon name={icon}/>
    {label}
  </a>
}

// An input and its label. If what's typed is refused, Stet puts the reason after the label, inside
// the div.
pub view Field(label: Str, ...input) {<div><label>{label} <input .../></label></div>}

// What a list shows while it has nothing in it.
pub view Empty(icon: icons.Drawing, title: Str, children: view()) {
  <div class="empty"><Icon name={icon}/><h2>{title}</h2>children()</div>
}

// What a screen that doesn't await its queries shows until it has their results.
pub view Loading(failure: CallError?) {
  if failure is some(error) {
    <Refusal error={error}/>
  } else {
    <div class="empty"><span class="spinner" role="img" aria-label="Loading"></span></div>
  }
}

pub view Refusal(error: CallError) {
  <h1>{error.message}</h1>
  <p><a class="button" href="/">"Go to the first page"</a></p>
}

pub view BackLink(to: Href, label: Str) {
  <a class="back" href={to}><Icon name={icons.arrow_left}/>{label}</a>
}

pub view NoQuestions() {
  <Empty icon={icons.satellite_dish} title="No signal yet">
    <p>"The pool has no questions. They'll show up here as soon as an instructor adds some."</p>
  </Empty>
}
