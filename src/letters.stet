// What a mail can say. A letter is saved as these facts, and mail_text.stet words it as it's sent.
import time
import ../share/chores { Chore }
import ./account
import ./state { MailKind, State, Visit }

// A cancellation has no room for who canceled or why, so they all read the same.
pub type VisitEvent = taken | moved(from: time.Date) | canceled | today | not_done

// `other_name` is the volunteer's for a family, and the family's for a volunteer.
pub data VisitNews {
  visit_id: Text,
  event: VisitEvent,
  chore: Chore,
  day: time.Date,
  other_name: Text,
}

pub type News =
  | visit_to_us(VisitNews)
  | visit_to_make(VisitNews)
  | chores_to_take(count: Int)
  | hard_week  // It has no room for which family's.
  | no_offer
  | usual_offer(visits: Int)
  | plan_to_confirm
  | date_to_confirm
  | no_volunteer(family_name: Text)
  | sign_ups(count: Int)

// The role in which someone is told something.
pub type Audience = family | volunteer | coordinator

pub table News.audience(self) -> Audience {
  :visit_to_us(_)                      => :family
  :visit_to_make(_)                    => :volunteer
  :chores_to_take(_) or :no_offer      => :volunteer
  :usual_offer(_)                      => :volunteer
  :hard_week                           => :coordinator
  :plan_to_confirm or :date_to_confirm => :coordinator
  :no_volunteer(_) or :sign_ups(_)     => :coordinator
}

pub fn News.visit(self) -> VisitNews? {
  match self {
    :visit_to_us(told) | :visit_to_make(told) => told
    else => none
  }
}

pub fn for_family(db: State, visit_id: Str, visit: Visit, event: VisitEvent) -> News {
  other_name = account.name_of(db, visit.volunteer_id)
  :visit_to_us(VisitNews { visit_id, event, chore: visit.chore, day: visit.day, other_name })
}

pub fn for_volunteer(db: State, visit_id: Str, visit: Visit, event: VisitEvent) -> News {
  other_name = db.family_name(visit.family_id)
  :visit_to_make(VisitNews { visit_id, event, chore: visit.chore, day: visit.day, other_name })
}

// A letter about a change has one piece of news, and no `morning_of`.
pub data Letter { written: Moment, morning_of: time.Date? = none, news: List<News> }

pub fn Letter.kind(self) -> MailKind {
  if @morning_of is none { :changes } else { :morning }
}

pub spec fn is_part_of(part: Letter, whole: Letter) -> Bool {
  part.morning_of == whole.morning_of and (every news in part.news { whole.news.has(news) })
}
