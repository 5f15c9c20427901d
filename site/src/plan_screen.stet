// Where a coordinator looks over the week's visits, and confirms them.
import calls
import icons { Icon }
import locale
import ../../src/allowance
import ../../src/overview
import ../../src/plan { FamilyLine, Plan }
import ../../src/visits
import ./layout { Shell }
import ./overview_tables { OfferTable, PastWeekTable }
import ./rounds_table { RoundsTable }
import ./visit_table { VisitTable }
import ./wording

view PlanScreen() at "/plan" in Shell {
  live plan = await Server.plan.this_week()
  live visits = await Server.visits.this_week()
  live volunteers = await Server.overview.volunteers()
  live past_weeks = await Server.overview.past_weeks()
  live settings = await Server.allowance.settings()

  <title>"This week"</title>
  <hgroup><h1>"This week"</h1><p>{wording.week_dates(@plan.proposal.week)}</p></hgroup>
  <Confirmation plan={@plan}/>
  <DateChanges families={@plan.families}/>
  <HoldUp families={@plan.families}/>
  <ClosedChores families={@plan.families}/>
  <OnlyOwnOffer plan={@plan}/>
  if @settings.zone == "UTC" and (locale.zone_name() else "UTC") != "UTC" {
    <p class="alert">
      <span>
        "Days and weeks are counted in UTC. "
        <a href="/allowance">"Choose your group's time zone"</a>
      </span>
    </p>
  }
  <Totals plan={@plan}/>
  <section id="rounds">
    <hgroup>
      <h2>"The rounds"</h2>
      <p>"Each round gives every family one visit, starting with the newest baby."</p>
    </hgroup>
    <RoundsTable families={@plan.families} today={@plan.today}/>
  </section>
  <section id="visits">
    <h2>"Who is visiting"</h2>
    <VisitTable visits={@visits} today={@plan.today}/>
  </section>
  <div class="columns halves">
    <section id="offers"><h2>"Visits offered"</h2><OfferTable volunteers={@volunteers}/></section>
    <section id="past"><h2>"Past weeks"</h2><PastWeekTable weeks={@past_weeks}/></section>
  </div>
}

// A mark in the table may be a long way down, and confirming clears them all.
view DateChanges(families: List<FamilyLine>) {
  for family in families {
    former = family.changed_from else continue
    <p class="date-change alert warning">
      "{family.name} changed the arrival date from {locale.date(former)} to {locale.date(family.arrival)}."
    </p>
  }
}

// Names the families that other families' second visits are waiting for.
view HoldUp(families: List<FamilyLine>) {
  live waiting = families.filter(family => family.status is :asking and family.taken == 0)

  if not @waiting.is_empty()
      and families.any(family => 0 < family.taken < family.confirmed - family.closed) {
    <p id="hold-up" class="alert warning">
      "Second visits are on hold until there's a volunteer for {locale.list(@waiting.map(family => family.name))}."
    </p>
  }
}

view ClosedChores(families: List<FamilyLine>) {
  live closed = families.sum(family => family.closed)

  if @closed > 0 {
    <p id="closed" class="alert warning">
      "{@closed.with_noun("confirmed chore has", "confirmed chores have")} closed for lack of offers. Closed chores come back if the offers do, unless you confirm a plan without them."
    </p>
  }
}

// Explains why a family has been passed over though there are visits on offer.
view OnlyOwnOffer(plan: Plan) {
  for family in plan.families {
    if family.status is :asking and family.proposed == 0 and 0 < family.own_offer == plan.spare {
      <p id="own-offer" class="alert warning">
        "Another volunteer is needed for {family.name}, since the only offer left is their own. Until they have a visit, nobody is given a second."
      </p>
    }
  }
}

view Totals(plan: Plan) {
  live asking = plan.families.filter(family => family.status is :asking)
  live taken = plan.families.sum(family => family.taken)
  live left_out = @asking.count(family => family.proposed == 0)

  <dl class="stats">
    <div>
      <dt>"Families asking"</dt>
      <dd>"{@asking.size}"</dd>
      if @left_out > 0 { <dd class="danger">"{@left_out} left without a visit"</dd> }
    </div>
    <div><dt>"Visits they could use"</dt><dd>"{@asking.sum(family => family.limit)}"</dd></div>
    <div><dt>"Visits offered"</dt><dd>"{plan.spare + @taken}"</dd></div>
    <div>
      <dt>"Taken by a volunteer"</dt>
      <dd>"{@taken}"</dd>
      if @taken > 0 { <dd>"{plan.families.sum(family => family.done)} done"</dd> }
    </div>
  </dl>
}

view Confirmation(plan: Plan) {
  live decision = calls.deciding_on(plan.proposal)
  live changed = plan.families.filter(family => family.proposed != family.confirmed)
  live proposed = plan.families.sum(family => family.proposed)
  live visits = wording.visits(@proposed)
  live is_first = plan.families.all(family => family.confirmed == 0)

  <div class="banner" class.calm={@changed.is_empty()} role="status">
    <span class="tile">
      <Icon
        name={
          if @changed.is_empty() and @proposed > 0 { icons.check } else { icons.clipboard_list }
        }
      />
    </span>
    <p>
      if @changed.is_empty() and @proposed == 0 {
        <strong>"There's nothing to share yet."</strong>
        "It takes a family that's asking, and a volunteer who has offered a visit this week."
      } else if @changed.is_empty() {
        <strong>"You've confirmed {@visits}."</strong>
        "If a baby arrives or an offer changes, the new plan will show here."
      } else if @is_first {
        <strong>"The plan has {@visits} for you to confirm."</strong>
        "Volunteers can't take any until you do."
      } else {
        <strong>"The plan has changed since it was confirmed."</strong>
        "{@changed.map(change_for).join(", ")}."
      }
    </p>
    if not (@changed.is_empty() and plan.proposal.date_changes.is_empty()) {
      <button class="primary" on.click={await Server.plan.confirm(@decision.seen)}>
        if @changed.is_empty() {
          "Confirm the dates"
        } else if @is_first {
          "Confirm the visits"
        } else {
          "Confirm the changes"
        }
      </button>
    }
  </div>
}

fn change_for(family: FamilyLine) -> Text {
  more = family.proposed - family.confirmed
  "{more.abs()} {if more > 0 { "more" } else { "fewer" }} for {family.name}"
}
