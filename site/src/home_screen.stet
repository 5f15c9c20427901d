// The first screen sends each person on to their own, and asks a newcomer how they'll take part.
import icons { Icon }
import router
import ../../src/account { Me }
import ../../src/volunteers
import ./layout { Shell }

view HomeScreen() at "/" in Shell {
  live me = await Server.account.me()

  task go_on {
    if own_screen(@me) is some(address) { router.replace(address) }
  }

  if own_screen(@me) is none {
    <hgroup>
      <h1>"Hello, {@me.name}"</h1>
      <p>"How would you like to take part?"</p>
    </hgroup>
    <WaysToJoin me={@me}/>
  }
}

fn own_screen(me: Me) -> Href? {
  if me.is_coordinator { return "/plan" }
  if me.family is not none { return "/family" }
  if me.volunteer is not none { "/volunteer" } else { none }
}

// Offers the parts that this person doesn't have yet.
pub view WaysToJoin(me: Me) {
  <div class="ways">
    if me.family is none {
      <a class="card" href="/family/new" aria-label="Sign up as a family">
        <span class="tile"><Icon name={icons.baby}/></span>
        <strong>"We have a new baby"</strong>
        <span class="muted">"Or one on the way. Tell us what would help."</span>
      </a>
    }
    if me.volunteer is none {
      <button
        class="card plain"
        aria-label="Sign up to volunteer"
        on.click={
          await Server.volunteers.sign_up()
          router.push("/volunteer")
        }
      >
        <span class="tile"><Icon name={icons.hand_helping}/></span>
        <strong>"I'd like to volunteer"</strong>
        <span class="muted">"Offer a visit or two, in the weeks that suit you."</span>
      </button>
    }
  </div>
}
