// The first screen sends each person on to their own, and asks a newcomer how they'll take part.
import icons { Icon }
import router
import ../../src/account { Me }
import ./layout { Shell }

view HomeScreen() at "/" in Shell {
  live me = await Server.account.me()

  task go_on {
    if own_screen(@me) is some(address) { router.replace(address) }
  }

  if own_screen(@me) is none {
    <hgroup>
      <h1>"Hello, {@me.name}"</h1>
      <p>"How would you like to take part?"</p>
    </hgroup>
    <WaysToJoin me={@me}/>
  }
}

fn own_screen(me: Me) -> Href? {
  if me.is_family { "/family" } else { none }
}

// Offers the parts that this person doesn't have yet.
pub view WaysToJoin(me: Me) {
  <div class="ways">
    if not me.is_family {
      <a class="card" href="/family/new" aria-label="Sign up as a family">
        <span class="tile"><Icon name={icons.baby}/></span>
        <h2>"We have a new baby"</h2>
        <p class="muted">"Or one on the way. Tell us what would help, and someone will come."</p>
      </a>
    }
  </div>
}
