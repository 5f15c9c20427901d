# Notes

## Open questions about the spec
The brief is silent on these. Each line says what the app does for now.

- **When does a family "get" a visit?** Both when it's shared out and when a volunteer takes it. So
  a second visit can't be taken while another family still has no volunteer, even a family that
  asked after the week was confirmed. One unpopular chore can therefore hold up all second visits,
  until someone takes it or a coordinator pauses that family.
- **Does a hard week move a family up the line?** No. Extra visits raise its allowance, and it still
  waits its turn in each round. When visits are scarce, the extra may not be reached.
- **Does a family ask every week?** No. Its list of chores stands until it pauses, or its allowance
  runs out.
- **Who checks an arrival date?** A coordinator sees it when welcoming the family, and each time
  they confirm a week. A family can change its date, and nobody is told.
- **Can two parents each have an account for one family?** No. They share one.

## Rules that must always hold

### Who may see and do what
- A **visitor** can only join or sign in.
- **Anyone with an account** can sign up as a family, as a volunteer or as both. They see nothing of
  anyone else until a coordinator has welcomed them.
- A **family** sees its own details, allowance and visits, and the names of its volunteers. Only it
  can change its details, its list of chores and its notes. It sees nothing of other families.
- A **volunteer** sees the name, neighborhood, baby's age and open chores of each family that has a
  confirmed visit to take. Only they can say how many visits they can make, take a chore in their
  name, and mark it done.
- A **coordinator** sees everything. Only a coordinator can welcome or remove a family or a
  volunteer, set the allowance, add extra visits, and confirm a week.
- An **admin** is a coordinator who can also give roles.

### Sharing
- No family gets a second visit until every eligible family that asked has one.
- No family has more visits in a week than its allowance.
- The allowance never grows as a baby gets older, apart from the extra for a hard week.
- Visits are shared in rounds, and each round starts with the newest baby.
- No more visits are shared than volunteers have offered, and none is held back while a family could
  have it.
- A coordinator confirms just the visits that they were shown.

### Visits
- Nobody can take a visit that a coordinator hasn't confirmed, so no two volunteers get the same one.
- No volunteer has more visits in a week than they offered.
- A visit is never erased, or moved to another family or volunteer.

### Privacy
- A family's private notes, with its address and phone number, are seen only by that family, the
  coordinators, and a volunteer who is holding one of its chores.

## Other rules that a user would notice
- A week runs from Monday to Sunday, in the time zone that a coordinator has chosen. That's UTC at
  first.
- A family is *eligible* once it has been welcomed and its baby has arrived, for as long as its
  allowance is above zero. It has *asked* if it has listed a chore and isn't paused.
- A baby's age is counted in whole weeks on Monday, so an allowance doesn't shrink in midweek.
- A volunteer *holds* a chore from taking it until it's done or canceled, or its week ends.
