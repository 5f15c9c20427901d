// A family's visits this week, and its allowance.
import ../../src/family_week { FamilyWeek }
import ../../src/hard_weeks
import ../../src/visits { ListedVisit }
import ./parts { ChoreIcon }
import ./taper_chart { TaperChart }
import ./visit_list { VisitRow }
import ./wording

pub view OurVisits(week: FamilyWeek, visits: List<ListedVisit>) {
  live news = news_for(week)

  <section id="our-week" class="card stack">
    <hgroup>
      <p>"This week, {wording.week_dates(week.today.monday())}"</p>
      <h2>{@news.headline}</h2>
      if not @news.detail.is_empty() { <p>{@news.detail}</p> }
    </hgroup>
    if not (visits.is_empty() and week.open_chores.is_empty()) {
      <ul class="visits">
        for listed in visits key listed.visit.id {
          <VisitRow listed={listed} who="With {listed.volunteer}" today={week.today}/>
        }
        for i, chore in week.open_chores key i {
          <li class="visit open">
            <span class="tile"><ChoreIcon chore={chore}/></span>
            <p><strong>{chore.label}</strong><small>"Waiting for a volunteer"</small></p>
          </li>
        }
      </ul>
    }
  </section>
}

data News { headline: Text, detail: Text = "" }

fn news_for(week: FamilyWeek) -> News {
  if week.visits > 0 {
    return News { headline: "You have {wording.visits(week.visits)}" }
  }

  match week.status {
    :not_in_group => News { headline: "Visits begin once you're in the group" }
    :expecting => News {
      headline: "Visits begin when your baby comes",
      detail: "If that's earlier or later than you expected, correct the date in your details.",
    }
    :tapered_off => News {
      headline: "Your weeks of help have ended",
      detail: "If you're having a hard week, say so below, and a coordinator can add a visit.",
    }
    :paused => News { headline: "Your visits are paused" }
    :no_chores => News {
      headline: "Tell us what would help",
      detail: "You'll be in line for a visit as soon as you've chosen a chore.",
    }
    :asking if week.is_confirmed => News {
      headline: "No visit for you yet",
      detail: "You're still in line, and nobody can take a second visit before you have one.",
    }
    :asking => News {
      headline: "You're in line for up to {wording.visits(week.limit)}",
      detail: "They'll show here once a coordinator has confirmed the week.",
    }
  }
}

pub view OurAllowance(week: FamilyWeek) {
  live is_hard = Server.hard_weeks.say.pending.last()?.args.is_hard else week.is_hard
  live has_begun = week.status is not (:expecting | :not_in_group)

  <section id="our-allowance" class="card stack">
    <hgroup>
      <h2>"How help tapers off"</h2>
      if @has_begun {
        <p>
          "Your allowance this week is {wording.visits(week.allowance)}"
          if week.extra > 0 { ", including {week.extra} extra." } else { "." }
        </p>
      }
    </hgroup>
    <TaperChart taper={week.taper} now={if @has_begun { week.weeks_old } else { none }}/>
    if @has_begun {
      <div>
        <label>
          <input
            type="checkbox"
            role="switch"
            checked={@is_hard}
            on.change={Server.hard_weeks.say(week.today.monday(), checked)}
          />
          "We're having a hard week"
        </label>
        <small class="hint">
          "Only the coordinators see this. They can add to your allowance."
        </small>
      </div>
    }
  </section>
}
