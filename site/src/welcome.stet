// What people see before they're in: signing in, and then waiting for a desk.
import icons { Icon }
import ../../src/account
import ./how_it_works { HowItWorks }
import ./sign_in { SignInForm }

pub view Welcome() {
  <main class="welcome">
    <div class="pitch">
      <p class="brand"><Icon name={icons.refresh_ccw}/>"Desk Reshuffle"</p>
      <p class="headline">"Try for a better desk, without risking the one you have."</p>
      <HowItWorks/>
    </div>
    <SignInForm/>
  </main>
}

pub view Waiting() {
  live me = Server.account.me()

  <div class="notice">
    <Icon name={icons.armchair}/>
    if @me is some(me) { <h1>"Welcome, {me.name}"</h1> }
    <p>
      "Ask your facilities manager to put you at your desk. The office will show up here as soon as they have."
    </p>
  </div>
  <HowItWorks/>
}
