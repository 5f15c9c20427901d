// A volunteer's screen.
import ../../src/account
import ./layout { Shell }
import ./parts { StandingNotice }

view VolunteerScreen() at "/volunteer" in Shell {
  live me = await Server.account.me()

  <title>"Volunteering"</title>
  <h1>"Volunteering"</h1>
  if @me.volunteer is some(standing) { <StandingNotice standing={standing}/> }
}
