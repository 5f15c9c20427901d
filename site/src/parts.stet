// Small views that several screens use.
import ../../src/state { Standing }

// Tells a family or a volunteer why they can't take part, if they can't.
pub view StandingNotice(standing: Standing) {
  match standing {
    :waiting => <p class="alert warning">
      "Thank you for signing up. A coordinator will check who you are and welcome you soon."
    </p>
    :removed => <p class="alert danger">
      "You aren't in the group at the moment. Please talk to a coordinator."
    </p>
    :active => {}
  }
}

pub view StandingBadge(standing: Standing) {
  match standing {
    :waiting => <span class="badge warning">"Waiting"</span>
    :active => <span class="badge success">"In the group"</span>
    :removed => <span class="badge">"Removed"</span>
  }
}
