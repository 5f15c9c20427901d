# Notes

## Rules that must always hold

### Who may see and do what
- A **visitor** can only join or sign in.
- **Anyone with an account** can sign up as a family, as a volunteer or as both. They see nothing of
  anyone else until a coordinator has welcomed them.
- A **family** sees its own details, allowance and visits, and the names of its volunteers. Only it
  can change its details, its list of chores and its notes. It can pause its visits, cancel a planned
  one, and tell the coordinators that its week is hard. It sees nothing of other families.
- A **volunteer** sees the name, neighborhood, arrival date and open chores of each family that has a
  chore open and hasn't turned them away. Only they can say how many visits they can make, take a
  chore in their name, and mark it done. They can move or cancel it, and can't take their own
  family's.
- A **coordinator** sees everything. Only a coordinator can welcome or remove a family or a
  volunteer, set the allowance, add extra visits, and confirm a week. They can also pause a family, and
  cancel a planned visit, or one of this week's that's marked done. A family can't cancel that.
- An **admin** is a coordinator who can also give roles.

### Sharing
- No family gets a second visit until every eligible family that asked has one. That holds both when
  visits are shared out and when a volunteer takes one, even if that family asked after the week was
  confirmed.
- No family has more visits in a week than its allowance.
- The allowance never grows as a baby gets older, apart from the extra for a hard week.
- Visits are shared in rounds, and each round starts with the newest baby.
- A plan shares no more visits than volunteers have offered, and never gives a parent's offer to
  their own family. None is held back while a family could have it.
- A coordinator confirms just the visits that they were shown.
- A family whose **arrival date** isn't the last one that a coordinator saw is marked in the plan.
  Changing the date cancels nothing but that family's planned visits this week, and nothing at all
  unless the new date is after today.

### Visits
- Nobody can take a visit that a coordinator hasn't confirmed, so no two volunteers get the same one.
- Nobody can take a chore that has closed for lack of offers, and a lack of offers never opens one
  that wasn't confirmed.
- No volunteer has more visits in a week than they offered, whether for that week or as their **usual
  number**. A week's own number always wins over the usual one, and changing the usual one leaves it
  as it is. Only the volunteer can change their usual number, and only while they're in the group.
- No volunteer comes to hold chores of more than ten families in a week, counting canceled visits.
- A visit is never marked done before its day.
- A visit is never erased, or moved to another family or volunteer. A family is never erased.
- Nobody who is out of the group has a visit still planned for this week.
- A new time zone never takes the group back to a week that has visits, or to before one.

### Privacy
- A family's private notes, with its address and phone number, are seen only by that family, the
  coordinators, and a volunteer who is holding one of its chores.
- Only a family and the coordinators can look up whether it said that a week was hard, whichever week
  that was.
- A volunteer only comes to hold a chore by their own act, and never by someone else's change.
- A family can **turn away** anyone who has ever taken one of its chores, and its page names no other
  volunteer. They then can't hold its chores, or read its notes as a volunteer, until it takes them
  back. Only the family can do either, and only it and the coordinators see its list.

### Mail
- No mail has anything from a family's private notes, or tells which family has a hard week, or that
  anyone was turned away.
- A mail about a visit goes only to that visit's family or volunteer, and tells only of what really
  happened.
- Nobody is sent a kind of mail that they've switched off, and only they can change their switches.
- No date's morning mail is worked out twice, whatever restarts or changes of zone there are.
- Nobody is mailed about their own act, and a refused act sends nothing.

## Other rules that a user would notice
These are the ones that neither SPEC.md nor README.md gives.

### Families
- A family has one account, which its parents share.
- A family is *eligible* once it has been welcomed and its baby has arrived, for as long as its
  allowance is above zero. It has *asked* if it has listed a chore and isn't paused. Its list stands
  from week to week.
- A family can ask for fewer visits than it's allowed. If that choice can't be saved, the page says so
  and shows what is.
- An **arrival date** can be up to 40 weeks ahead, or two years ago. The mark for a changed one shows
  the last date that a coordinator saw when welcoming the family or confirming a week, and stays across
  weeks. A plan is refused if a date has changed since it was shown, and can be confirmed for its dates
  alone. A new date after today cancels even the planned visits that come after it, with the usual
  mail. If the family's first is taken while the date is being saved, that's refused, and the next
  press asks. Changing the date back opens their chores again, and the visits stay canceled.
- Pausing closes a family's open chores at once, and its planned visits go ahead. The page where a
  coordinator pauses it says so, whether or not it's paused yet, and lets them cancel each.
- A family can **turn away** a volunteer from any visit on its page, or from its earlier volunteers.
  Those include anyone whose visit was canceled, and go latest first and then by name. Turning away
  cancels their planned visits to it this week, and no others. Their board leaves the family out, its
  chores are refused like any that aren't open, and they can't undo "done" for it. It lasts through new
  weeks and new names, and the family's list has the name that they went by at the time, and any new
  one.

### Allowances
- A week runs from Monday to Sunday. A baby's age is counted in whole weeks on Monday, so an allowance
  doesn't shrink in midweek. The week that a baby comes in counts as age 0, and so does the next unless
  they came on a Monday.
- The allowance starts at four visits, drops by one every two weeks until it's one, and ends at
  twelve weeks, until a coordinator changes those numbers. A lower one closes open chores at once.
- A coordinator can add up to three extra visits, for this week only, even for a family that has
  tapered off. That doesn't move it up the line, so when visits are scarce they may not be reached.
- Removing extra, or changing an arrival date, is refused if the family would then have more visits
  than its allowance.
- The plan marks a family "Hard week" while it says so. If it still did when the week ended, the plan
  marks it "Hard last week" for all of the next, with no extra and no mail. It can have both marks, and
  is shown for either even if it has tapered off. It isn't shown if it's out of the group and has no
  visit.

### Offers and plans
- A volunteer offers up to seven visits, for this week or next, and no fewer than they've taken.
  Only this week can be confirmed, and neither a plan nor a visit to spare carries over.
- A **usual number** is from zero to seven, or none, which everyone starts with. It applies at once, to
  this week and every later one that has no number of its own, and counts again if a removed volunteer
  is welcomed back. Their page and the coordinators' table say "usual" beside such a week. Pressing any
  number for that week, even the same one, makes it the week's own, and it can't go back to the usual
  one. To go below the visits that they've taken with it, they first give this week its own number or
  cancel a visit, and their page says so.
- Between babies who came on the same day, the family that had fewer visits confirmed last week goes
  first, and then the one that signed up first.
- If the only offers left are a family's own, it's passed over until someone else offers, and the plan
  tells the coordinator. While it has no visit, the others are given one each, and the remaining offers
  wait. A chore that's already confirmed for it stays open, unless the open chores outnumber the
  offers, though nobody can take it.
- If anything changes after a week is confirmed, the visits that have no volunteer are shared again,
  for a coordinator to confirm.
- Chores that close for lack of offers leave the board and the family's page, and the plan marks them.
  They come back if the offers do, with no new confirmation, unless a plan without them has been
  confirmed since. A family with nothing confirmed doesn't count in the rounds that decide which close.
  So other families' second visits can stay on the board, on hold until it has a volunteer.

### Visits
- A family's visits go down its ranking, and start again from the top if there are more visits than
  chores.
- A volunteer *holds* a chore from taking it until it's done or canceled, or its week ends. They hold
  it again if they undo "done", which they can only do within the same week.
- A visit can be marked done after its week. A volunteer who came early moves it first.
- A canceled visit's chore is open again, and its volunteer has that visit to spare, even if it had
  been marked done. The family still sees it, with its volunteer's name, until the week ends.
- Removing someone, or disabling their account, cancels their planned visits for this week. "Disable"
  says that it takes them out of the group and cancels those visits, that they won't be mailed, and
  that enabling undoes neither. "Enable" doesn't ask first. Accounts then says that their family or
  their volunteering is removed, as it does for any enabled account, and points to Members.

### Mail
- Each mail goes to one person, at their account's address, with a link to their page for each role
  that it speaks to. Subjects have no names. Names are as they were when the mail was worked out.
- A volunteer's *count* is how many chores on their board they'd be allowed to take at that moment,
  judging each alone. So it can be more than they've offered. It's zero if they have no visit to
  spare, and leaves out second visits that are on hold, and an eleventh family's chores. They're told
  it when confirming a plan raises it from zero.
- When one of this week's visits is taken, moved or canceled, its family and its volunteer are told
  the chore, the day and each other's name. A move gives both days. Every cancellation reads the
  same, even of a done visit, or from turning away or a removal, and doesn't say who canceled or
  why. Marking done, undoing that, and moving to the same day send nothing.
- When a family in the group says that its week is hard, the coordinators are told that a family
  has. That's once a week for each family, even if no coordinator had that mail switched on.
- The morning mail is worked out at 8:00 in the group's zone, or as soon after as it can be that
  day, as on starting or on choosing a zone where it's later. A date that's missed is never made up.
  Each person gets one mail for all of their roles, or none if there's nothing to say.
  - A family is told of today's planned visits.
  - A volunteer is told of today's planned visits, yesterday's that are still planned, even on a
    Monday, and their count if it's above zero. On Saturday they're reminded if they haven't said
    how many visits they can make next week. Zero is an answer, and so is a usual number. If next
    week's offer comes from a usual number above zero, they're told that number instead.
  - A coordinator is told that there's a plan or a date to confirm, which asking families have no
    volunteer, and how many sign-ups are waiting. A family and a volunteer are a sign-up each.
    There's a plan to confirm whenever their page asks for that, even if it's a smaller one.
- Under Account, each person has a switch for mail about changes, and one for the morning mail. Both
  start on. Mail about accounts ignores them.
- A family or a volunteer who's waiting or removed gets only cancellations in that role, and a
  coordinator who hasn't accepted their invitation gets nothing. Switches, roles and standing are
  checked both when a mail is worked out and when it's sent, so a morning mail can lose some parts.
- Nothing waits for mail. It's tried again through restarts, in order for each person, until it's
  dropped. A morning mail is dropped when its day ends, and any other after 48 hours. It's tried even
  if the relay says that its address is bad, since a full mailbox can look the same. That holds up
  that person's later mail, and nobody else's.
