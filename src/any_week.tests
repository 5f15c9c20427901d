// Plays generated weeks against the server, and checks the brief's rules from what people are
// shown.
import calls { Edit, Seen }
import server/scenarios { TestClient, wait }
import ../share/taper { Taper }
import ./account { signed_in }
import ./families { details_of }
import ./group { listed_family }
import ./main { play }
import ./plan { Plan, asking_family, confirm_week, offering_volunteer }
import ./volunteers { offer_this_week }
import ./visits
import ./hard_weeks
import ./allowance
import ./board

with scenarios

type Who = Int where 0 <= it <= 2
type Few = Int where 0 <= it <= 3

type Step =
  | offer(Who, Few)
  | confirm
  | take_chore(Who, Who)
  | finish(Who)
  | hand_back(Who)
  | pause(Who, Bool)
  | add_extra(Who, Few)
  | set_taper(Few)
  | let_in(Who, Bool)
  | pass_days(Few)

const names: List<Text> = ["ann", "bo", "cy"]

data Town { admin: TestClient, families: List<TestClient>, volunteers: List<TestClient> }

fn Town.plan(self) -> Plan { @admin.send(Server.plan.this_week()) }

fn Town.act(self, step: Step) {
  match step {
    :offer(who, visits) => offer_this_week(@volunteers[who], visits)
    :confirm => confirm_week(@admin)
    :take_chore(who, which) => @take_chore(@volunteers[who], which)
    :finish(who) | :hand_back(who) => {
      visit = Seen.of(@volunteers[who].send(Server.visits.to_make()).first()?.visit else return)
      ending = if step is :finish(_) {
        Server.visits.mark_done(visit)
      } else {
        Server.visits.cancel(visit)
      }

      @volunteers[who].send(ending)
    }
    :pause(who, is_paused) => @families[who].send(Server.families.set_paused(is_paused))
    :add_extra(who, visits) => {
      id = listed_family(@admin, names[who]).id
      @admin.send(Server.hard_weeks.set_extra(id, @plan().proposal.week, visits))
    }
    :set_taper(visits) => {
      saved = @admin.send(Server.allowance.settings()).taper
      _ = @admin.send(Server.allowance.set_taper(Edit.of(saved, Taper {
        first_visits: visits + 1,
      })))
    }
    :let_in(who, is_in) =>
      @admin.send(Server.group.decide_family(Seen.of(listed_family(@admin, names[who])), is_in))
    // This stops short of the 30 days after which everyone would have to sign in again.
    :pass_days(days) => if @plan().today.day < 25 { wait(24h * days) }
  }
}

// The server has to accept a chore just when the page would offer it.
fn Town.take_chore(self, volunteer: TestClient, which: Who) {
  board = volunteer.send(Server.board.open_chores())
  family = board.families.get(which) else return
  is_anyone_left_out = @plan().families.any(it => it.status is :asking and it.taken == 0)
  may_take = board.spare > 0 and not (family.has_volunteer and is_anyone_left_out)
  reply =
    volunteer.post_call(Server.board.take_chore(family.id, family.chores[0].chore, board.today))
  expect (reply.status() == 200) == may_take and reply.status() < 500
}

fn check_rules(plan: Plan) {
  is_anyone_left_out = plan.families.any(it => it.status is :asking and it.proposed == 0)
  for family in plan.families {
    expect max(family.proposed, family.confirmed) <= family.allowance
    expect family.taken <= min(family.proposed, family.confirmed)
    expect not is_anyone_left_out or family.proposed <= max(1, family.taken)
  }

  expect plan.families.sum(family => family.proposed - family.taken) <= plan.spare
}

test "whatever people do, the rules hold and the server doesn't fail" (steps: List<Step>) {
  set_time_limit(5m)
  play(() => {
    admin = signed_in("admin")
    arrivals = ["2027-03-03", "2027-02-15", "2026-12-10"]
    families = List.filled_by(3, i => asking_family(admin, names[i], arrivals[i]))
    volunteers = ["vic", "wes", "xan"].map(name => offering_volunteer(admin, name, 2))
    town = Town { admin, families, volunteers }

    // The generated steps begin in midweek, so that a few of them can reach a limit.
    opening: [Step] = [:confirm, :take_chore(0, 0), :take_chore(1, 1), :take_chore(0, 0)]
    for step in opening + steps {
      town.act(step) catch refusal { expect refusal.kind is :invalid | :forbidden }
      check_rules(town.plan())
    }
  })
}
