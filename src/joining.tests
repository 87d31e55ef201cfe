// These hold whichever way `anyone_may_join` is set. slow/readme_edits.sh runs them with it off.
import test_tabs { open_tab }
import server/scenarios { anonymous, checkpoint }
import ../share/joining { anyone_may_join }
import ./account { mailed_code, sign_in_by_form }
import ./friends { Friends, in_lobby, names_seen_by, refusal }
import ./main { play }
import ./people { invited }

with scenarios, test_tabs

test "a game's link asks a visitor to sign in, and offers an account only if they may have one" {
  play(() => {
    tab = open_tab("/games/{in_lobby().id}", browser: "phone")
    expect tab.screen().contains("you'll go straight to the game") and tab.is_visible("Sign in")
    expect tab.screen().lower_ascii().contains("create an account") == anyone_may_join
    expect refusal(anonymous(), Server.account.join("Di", "di@example.com", "a-password", none))
      == if anyone_may_join { "" } else { "You need an invitation to join." }
  })
}

test "someone whom staff invite chooses a password, signs in and takes a seat" {
  play(() => {
    Friends { id, ann, .. } = in_lobby()
    ((clerk, _), since) = (invited("Clerk", :staff), checkpoint())
    clerk.send(Server.people.invite("Di", "Di@example.com", :member))
    tab = open_tab("/reset#{mailed_code("Di", since)}", browser: "phone")
    tab.type("Password", "her-own-password")
    tab.click("Set password")
    tab.click("Sign in with it")
    tab.visit("/games/{id}")
    sign_in_by_form(tab, "Di", "her-own-password")
    tab.click("Take a seat")
    expect names_seen_by(ann, id) == ["Ann", "Bo", "Cy", "Di"]
  })
}
