// Small views that several screens use.
import icons { Icon }
import time
import ../../share/chores { Chore }
import ../../src/state { Standing }
import ./wording

// Tells a family or a volunteer why they can't take part, if they can't.
pub view StandingNotice(standing: Standing) {
  match standing {
    :waiting => <p class="alert warning">
      "Thank you for signing up. A coordinator will check who you are and welcome you soon."
    </p>
    :removed => <p class="alert danger">
      "You aren't in the group at the moment. Please talk to a coordinator."
    </p>
    :active => {}
  }
}

pub view StandingBadge(standing: Standing) {
  <span class="badge" class.warning={standing is :waiting} class.success={standing is :active}>
    {wording.standing(standing)}
  </span>
}

pub view ChoreIcon(chore: Chore) {
  <Icon
    name={match chore {
      :meal => icons.soup
      :nap => icons.moon
      :laundry => icons.shirt
      :dishes => icons.sparkles
      :groceries => icons.shopping_basket
      :siblings => icons.blocks
      :dog => icons.dog
      :ride => icons.car
      :company => icons.coffee
    }}
  />
}

// A form's field `day`, which offers what's left of this week.
pub view DayPicker(today: time.Date) {
  live sunday = today.monday().plus_days(6) else today

  <fieldset name="day" class="days">
    <legend>"Which day?"</legend>
    for day in today.through(@sunday) key day {
      <label>
        <input type="radio" name="day" value="{day}" required/>
        {wording.day(day, today)}
      </label>
    }
  </fieldset>
}
