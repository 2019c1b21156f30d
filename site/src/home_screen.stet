// The first screen.
import icons { Icon }
import ../../src/account
import ./layout { Shell }

view HomeScreen() at "/" in Shell {
  live me = await Server.account.me()

  if @me.may_see_office {
    <a href="/office">"See the office"</a>
  } else {
    <div class="notice">
      <Icon name={icons.armchair}/>
      <h1>"Welcome, {@me.name}"</h1>
      <p>
        "Ask your facilities manager to put you at your desk. The office will show up here as soon as they have."
      </p>
    </div>
  }
}
