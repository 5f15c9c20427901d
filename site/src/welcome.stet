// What a visitor sees.
import icons { Icon }
import ./sign_in { SignInForm }

pub view Welcome() {
  <main class="welcome">
    <div class="stack">
      <p class="brand"><Icon name={icons.hand_heart}/>"Help That Tapers Off"</p>
      <h1>"Most help when it's hardest."</h1>
      <p class="lead">
        "A meal, a load of laundry, an hour's sleep. Our volunteers' visits go first to the newest babies, and ease off as their families find their feet."
      </p>
      <div class="steps" aria-hidden="true">
        for week, visits in [4, 4, 3, 3, 2, 2, 1, 1, 1, 1] key week {
          <div>
            for dot in 0..visits key dot { <span></span> }
          </div>
        }
      </div>
    </div>
    <SignInForm/>
  </main>
}
