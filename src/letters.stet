// What a mail can say. A letter is saved as these facts, and mail_text.stet words it as it's sent.
import time
import ../share/chores { Chore }
import ./state { MailKind }

// A cancellation has no room for who canceled or why, so they all read the same.
pub type VisitEvent = taken | moved(from: time.Date) | canceled

// `other_name` is the volunteer's for a family, and the family's for a volunteer.
pub data VisitNews {
  visit_id: Text,
  event: VisitEvent,
  chore: Chore,
  day: time.Date,
  other_name: Text,
}

pub type News =
  | visit_to_us(VisitNews)
  | visit_to_make(VisitNews)
  | chores_to_take(count: Int)
  | hard_week  // It has no room for which family's.

// The role in which someone is told something.
pub type Audience = family | volunteer | coordinator

pub table News.audience(self) -> Audience {
  :visit_to_us(_)   => :family
  :visit_to_make(_) or :chores_to_take(_) => :volunteer
  :hard_week => :coordinator
}

pub fn News.visit(self) -> VisitNews? {
  match self {
    :visit_to_us(told) | :visit_to_make(told) => told
    else => none
  }
}

pub data Letter { written: Moment, news: List<News> }

pub fn Letter.kind(self) -> MailKind { :changes }
