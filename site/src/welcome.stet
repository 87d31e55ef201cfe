// What a visitor sees at any address. Signing in brings them back to it, so invitations work.
import router
import ../../share/joining { anyone_may_join }
import ./how_to_play { HowToPlay }
import ./sign_in { SignInForm }
import ./tiles { Tiles }

pub view Welcome() {
  <main class="flow welcome">
    <hgroup>
      <Tiles word="WARM" size={:huge} marked={[0, 1, 2, 3]} aria-hidden="true"/>
      <h1>"Getting Warmer"</h1>
      <p>"One word ladder, a few friends, and everyone is secretly steering it somewhere else."</p>
    </hgroup>
    <div class="stack">
      if router.segments().first() == "games" {
        ways_in = if anyone_may_join { "Sign in or create an account" } else { "Sign in" }
        <p class="alert primary">"{ways_in}, and you'll go straight to the game."</p>
      }
      <SignInForm/>
    </div>
    <HowToPlay/>
  </main>
}
