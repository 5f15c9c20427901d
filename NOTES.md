# Notes

## Rules that must always hold

### Who may see and do what
- A **visitor** can only join or sign in.
- **Anyone with an account** can sign up as a family, as a volunteer or as both. They see nothing of
  anyone else until a coordinator has welcomed them.
- A **family** sees its own details, allowance and visits, and the names of its volunteers. Only it
  can change its details, its list of chores and its notes. It can pause its visits, cancel a planned
  one, and tell the coordinators that its week is hard. It sees nothing of other families.
- Only a family can turn a volunteer away, or take them back. Only it and the coordinators see its
  list.
- A family can turn away anyone who has ever taken one of its chores, and its page names no other
  volunteer.
- A **volunteer** sees the name, neighborhood, arrival date and open chores of each family that has a
  chore open and hasn't turned them away. Only they can say how many visits they can make, take a
  chore in their name, and mark it done. They can move or cancel it, and can't take their own
  family's.
- Nobody can change someone else's usual number. Only a volunteer who's in the group can choose one.
- A **coordinator** sees everything. Only a coordinator can welcome or remove a family or a
  volunteer, set the allowance, add extra visits, and confirm a week. They can also pause a family, and
  cancel a planned visit, or one of this week's that's marked done. A family can't cancel that.
- An **admin** is a coordinator who can also give roles.

### Sharing
- No family gets a second visit until every eligible family that asked has one. That holds both when
  visits are shared out and when a volunteer takes one, even if that family asked after the week was
  confirmed. So one unpopular chore can hold up all second visits, until someone takes it or a
  coordinator pauses that family.
- No family has more visits in a week than its allowance.
- The allowance never grows as a baby gets older, apart from the extra for a hard week.
- Visits are shared in rounds, and each round starts with the newest baby.
- A plan shares no more visits than volunteers have offered, and never gives a parent's offer to
  their own family. None is held back while a family could have it.
- A coordinator confirms just the visits that they were shown.
- A family whose arrival date isn't the last one that a coordinator saw is marked in the plan.

### Visits
- Nobody can take a visit that a coordinator hasn't confirmed, so no two volunteers get the same one.
- Nobody can take a chore that has closed for lack of offers, and a lack of offers never opens one
  that wasn't confirmed.
- No volunteer has more visits in a week than they offered, whether for that week or as their usual
  number.
- A number that a volunteer has given for one week always wins over their usual one, and changing
  the usual one leaves it as it is.
- No volunteer comes to hold chores of more than ten families in a week, counting canceled visits.
- A visit is never marked done before its day.
- A visit is never erased, or moved to another family or volunteer. A family is never erased.
- Nobody who is out of the group has a visit still planned for this week.
- Changing an arrival date cancels nothing but that family's planned visits this week, and nothing at
  all unless the new date is after today.
- A new time zone never takes the group back to a week that has visits, or to before one.

### Privacy
- A family's private notes, with its address and phone number, are seen only by that family, the
  coordinators, and a volunteer who is holding one of its chores.
- Only a family and the coordinators can look up whether it said that a week was hard, whichever week
  that was.
- A volunteer only comes to hold a chore by their own act, and never by someone else's change.
- A volunteer whom a family has turned away can't hold its chores, or read its notes as a volunteer,
  until that family takes it back.

### Mail
- No mail has anything from a family's private notes, or tells which family has a hard week, or that
  anyone was turned away.
- A mail about a visit goes only to that visit's family or volunteer, and tells only of what really
  happened.
- Nobody is sent a kind of mail that they've switched off, and only they can change their switches.
- No date's morning mail is worked out twice, whatever restarts or changes of zone there are.
- Nobody is mailed about their own act, and a refused act sends nothing.

## Other rules that a user would notice
- A week runs from Monday to Sunday, in the time zone that a coordinator has chosen. That's UTC at
  first.
- While it's Sunday in one zone and Monday in another, moving to the later one begins the new week
  at once. Moving to the earlier one is refused if either week has a visit, even a canceled one. The
  coordinator then has to wait until it's Monday in both, even to undo a mistake.
- A family has one account, which its parents share.
- A volunteer can change their name at any time, even to another volunteer's, and nobody is told.
  Lists of visits show only the current name, though Members has email addresses.
- A family is *eligible* once it has been welcomed and its baby has arrived, for as long as its
  allowance is above zero. It has *asked* if it has listed a chore and isn't paused. Its list stands
  from week to week.
- A baby's age is counted in whole weeks on Monday, so an allowance doesn't shrink in midweek.
- A volunteer *holds* a chore from taking it until it's done or canceled, or its week ends. They
  can undo "done" within the same week, and then hold it again, even if the family's date has since
  moved to after today. The family sees a canceled visit, with its volunteer's name, until the week
  ends.
- The allowance starts at four visits, drops by one every two weeks until it's one, and ends at
  twelve weeks, until a coordinator changes those numbers. The week that a baby comes in counts as
  age 0, and so does the next unless they came on a Monday.
- A coordinator can add up to three extra visits, for this week only, even for a family that has
  tapered off. That doesn't move it up the line, so when visits are scarce they may not be reached.
- If a family's week was still marked hard when it ended, the plan marks it "Hard last week" for all
  of the next one, and shows it even if it has tapered off. That adds no extra, changes no sharing
  and sends no mail. This week's own mark is "Hard week", and a family can have both. The plan
  leaves out a family that isn't in the group and has no visit, even if it has a mark.
- An allowance is never lowered below the visits that a family already has. A lower setting then
  begins next Monday, and removing extra or changing the arrival date is refused.
- Between babies who came on the same day, the family that had fewer visits confirmed last week goes
  first, and then the one that signed up first. A confirmed visit counts, there and in Past weeks,
  even if the family then paused or nobody took it.
- If the only offers left are a family's own, it's passed over until someone else offers. While it
  has no visit, the others are given one each, and the remaining offers wait.
- A family's visits go down its ranking, and start again from the top if there are more visits than
  chores. Volunteers may take them in any order. A family can ask for fewer than it's allowed.
- "How many visits would you like?" shows each choice at once, and the last one is what's saved. If
  saving fails, the page says so and shows what's saved.
- A volunteer offers up to seven visits, for this week or next, and no fewer than they've taken.
  Only this week can be confirmed, and neither a plan nor a visit to spare carries over.
- A volunteer can also choose a *usual number*, from zero to seven, or none, which everyone starts
  with. It's their offer for this week and every later one, apart from any that has its own number,
  even zero. Choosing, changing or clearing it applies at once, confirms nothing and mails nobody.
  It counts for nothing while they're removed, and counts again if they're welcomed back.
- A volunteer can't lower or clear a usual number below the visits that they've taken with it. They
  first give this week its own number, or cancel a visit, and their page says so.
- A week that has its own number can't go back to the usual one. The volunteer can give it the same
  number, but it no longer follows their usual one.
- A volunteer's page and the coordinators' table of offers say "usual" beside a week's number that
  comes from the usual one. Pressing that same number gives it to the week as its own.
- If anything changes after a week is confirmed, visits that have a volunteer stay, and the rest are
  shared again for a coordinator to confirm. Pausing or a lower allowance closes open chores at once.
- Pausing cancels nothing. The page where a coordinator pauses a family lists its planned visits this
  week, paused or not, says that they go ahead, and lets the coordinator cancel each.
- Whenever the open chores outnumber the visits still on offer, those offers are shared by the
  rounds, giving no family more than was confirmed for it. The other chores close, on the board and
  on the family's page, and the coordinators' plan marks them. They come back if the offers do, with
  no new confirmation, unless a plan without them has been confirmed since.
- A chore that only its own parent's offer could fill stays open, unless the open chores outnumber
  the offers. Nobody can take it, and the plan tells the coordinator.
- When offers are short, a family with nothing confirmed doesn't count in those rounds. So other
  families' confirmed second visits can stay on the board, on hold until it has a volunteer.
- A canceled visit's chore is open again, and its volunteer has that visit to spare, even if it had
  been marked done.
- A visit can be marked done after its week. A volunteer who came early moves it first.
- A family can turn a volunteer away from any visit on its page. That cancels their planned visits
  to it this week, and done ones stay. Their board leaves the family out, its chores are refused
  like any that aren't open, and they can't undo "done" for it. It lasts through new weeks and new
  names. The list has the name that they went by at the time, and any new one.
- A family's page also lists each volunteer who took one of its chores in an earlier week, even a
  canceled one, unless it has turned them away. Each is there once, with their current name and the
  day of their latest such visit, latest first and then by name. "Turn away" works there as it does
  on a visit.
- Removing someone, or disabling their account, cancels their planned visits for this week. Both ask
  first. "Disable" says that it takes them out of the group and cancels those visits, that they won't
  be mailed, and that enabling undoes neither. "Enable" doesn't ask.
- Accounts says when an enabled account's family or volunteer is removed, and points to Members.
- An arrival date can be up to 40 weeks ahead, or two years ago. Visits begin on that date, so a
  family whose baby is late has to correct it.
- Changing an arrival date to one after today cancels all of that family's planned visits this week,
  even those after the new date, with the usual mail. Done ones stay. If it has any planned, the page
  says so and asks first. If its first is taken while the date is being saved, that's refused, and
  the next press asks. Changing the date back opens their chores again, and they stay canceled.
- A changed arrival date applies at once. The plan marks the family with the last date that a
  coordinator saw when welcoming it or confirming a week. The mark stays, across weeks, until a
  coordinator confirms a plan that showed it, or the date goes back. A plan is refused if a date has
  changed since it was shown, and can be confirmed for its dates alone.
- Welcoming a family back clears the mark on its date, though Members doesn't say that it has
  changed.

### Mail
- Each mail goes to one person, at their account's address, with a link to their page for each role
  that it speaks to. Subjects have no names. Names are as they were when the mail was worked out.
- A volunteer's *count* is how many chores on their board they'd be allowed to take at that moment,
  judging each alone. So it can be more than they've offered. It's zero if they have no visit to
  spare, and leaves out second visits that are on hold, and an eleventh family's chores.
- When one of this week's visits is taken, moved or canceled, its family and its volunteer are told
  the chore, the day and each other's name. A move gives both days. Every cancellation reads the
  same, even of a done visit, or from turning away or a removal, and doesn't say who canceled or
  why. Marking done, undoing that, and moving to the same day send nothing.
- When confirming a plan raises a volunteer's count from zero, they're told it.
- When a family in the group says that its week is hard, the coordinators are told that a family
  has. That's once a week for each family, even if no coordinator had that mail switched on.
- The morning mail is worked out at 8:00 in the group's zone, or as soon after as it can be that
  day, as on starting or on choosing a zone where it's later. A date that's missed is never made up.
  Each person gets one mail for all of their roles, or none if there's nothing to say.
  - A family is told of today's planned visits.
  - A volunteer is told of today's planned visits, yesterday's that are still planned, even on a
    Monday, and their count if it's above zero. On Saturday they're reminded if they haven't said
    how many visits they can make next week. Zero is an answer, and so is a usual number. If next
    week's offer comes from a usual number above zero, they're told that number instead.
  - A coordinator is told that there's a plan or a date to confirm, which asking families have no
    volunteer, and how many sign-ups are waiting. A family and a volunteer are a sign-up each.
    There's a plan to confirm whenever their page asks for that, even if it's a smaller one.
- A morning mail that's held up still lists a visit that has changed since 8:00. Mail about the
  change follows it, unless the reader has switched that off.
- Under Account, each person has a switch for mail about changes, and one for the morning mail. Both
  start on. Mail about accounts ignores them.
- A family or a volunteer who's waiting or removed gets only cancellations in that role. A disabled
  account gets nothing, and nor does a coordinator who hasn't accepted their invitation.
- Switches, roles and standing are checked when a mail is worked out, and again when it's sent. A
  morning mail then loses the parts for roles that its reader no longer has.
- Nothing waits for mail. It's tried again, through restarts, in order for each person, and one bad
  address holds up nobody else. A morning mail is dropped when its day ends, and any other after 48
  hours.
- A mail is tried until it's dropped even if the relay says that its address is bad, since a full
  mailbox can look the same. That person's later mail waits behind it.
