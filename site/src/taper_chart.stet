// Draws the allowance as a column of visits for each week of a baby's age.
import ../../share/taper { Taper }
import ./wording

// `now` is the age of the reader's own baby, if there's one to mark.
pub view TaperChart(taper: Taper, now: Int? = none) {
  live label_every = taper.length.ceil_div(14)

  <figure class="taper">
    <ol aria-label="Visits allowed each week">
      for age in 0..taper.length key age {
        visits = taper.visits_at(age)
        <li
          aria-label="{wording.visits(visits)} at {age.with_noun("week", "weeks")} old"
          aria-current={if now == age { "step" }}
          class.past={now is some(current) and age < current}
        >
          if now == age { <b>"Now"</b> }
          for visit in 0..visits key visit { <i></i> }
          <small>
            if age % @label_every == 0 { "{age}" }
          </small>
        </li>
      }
    </ol>
    <figcaption>"Baby's age in weeks. Each block is a visit."</figcaption>
  </figure>
}
