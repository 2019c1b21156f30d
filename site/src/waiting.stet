// What someone sees between joining and being given a desk.
import icons { Icon }
import ../../src/account

pub view Waiting() {
  live me = Server.account.me()

  task live { await Server.follow_changes() }

  <div class="notice">
    <Icon name={icons.armchair}/>
    if @me is some(me) { <h1>"Welcome, {me.name}"</h1> }
    <p>
      "Ask your facilities manager to put you at your desk. The office will show up here as soon as they have."
    </p>
    <div class="row">
      <a class="button" href="/account">"Your account"</a>
      <button on.click={Server.sign_out("/")}>"Sign out"</button>
    </div>
  </div>
}
