# Reviews

## January 9, 2027, at d60a2bc

**No bug found.** Some known gaps could hurt a user, and are listed below for the owner.

### What was tried
- **The built server, with a relay on the same machine.** With 300 families, 60 volunteers took chores
  and changed usual numbers at once, repeated their calls, and met a kill and a restart. Nobody went
  over an allowance or an offer, and the plan took 3 ms. Also a stranger's calls, dates from year 0
  to 9999, and names with line breaks, markup or 100 emoji. A second server on the same data is
  refused, and a log that's cut short opens with a warning.
- **Mail.** 180 mails waited out a refusing relay and three kills, and came once and in order. Up to
  ten bad addresses, or one slow one, delayed nobody else. A kill while sending repeated one mail, as
  README.md warns.
- **The page, in scenes and in pictures.** Tabs left open over midnight and into Monday, lost and late
  replies, double presses, two parents editing their notes, a visit or a plan that changes under a
  decision, the longest address, the largest allowance, and browsers in far time zones.
- **Accounts.** Joining with an invited address, inviting over a higher rank, disabling a volunteer
  whose page shows notes, and an ADMIN_EMAIL that a member already has.

### For the owner to decide, worst first
Each was seen, and README.md or NOTES.md allows it. Each starts on Monday, March 1, 2027, with the
default allowance. Ann's baby is a day old, Bo's is ten weeks old, and both have listed a meal.

1. **Once a week ends, a family can't turn away its volunteers.** Wes visits Ann on Sunday evening.
   On Monday her page has no visit, and so no "Turn away". He takes her next meal, and has her notes
   again before she can stop him. Should her page list earlier volunteers?
2. **An ordinary take can leave the newest baby with nothing.** Ann also volunteers. She and Wes
   offer one each, and Ann 1, Bo 1 is confirmed. Wes takes Bo's meal, with no warning. The only offer
   left is Ann's own, so it goes unused and she gets no visit, though nobody withdrew. Her page still
   says "You have 1 visit". The coordinator is only told afterwards. Should Bo's chore be kept for
   Ann to take?
3. **Turning a volunteer away can stall the group, week after week.** Wes is the only volunteer, with
   a usual number of 1, and Ann has turned him away. Next week's plan is Ann 1, Bo 0, so his board is
   empty and nobody is visited. The plan's page shows no warning. If he offers 5 and it's Bo who has
   turned him away, Ann gets one visit and her other three stay on hold. Should the plan say why, or
   pass such an offer on?
4. **A family can jump the line and leave no mark.** Ann 1, Bo 1 is confirmed, and one of the two
   offers is withdrawn. Bo changes the date to today, which opens Bo's chore and closes Ann's with no
   confirmation. Wes takes it, and Bo changes the date back. Ann has no visit, and the mark has gone.
   Removing a family and welcoming it back also clears its mark, unseen.
5. **One offer of one visit opens ten families' notes a week.** Wes takes, reads and cancels at each.
   He can first take another volunteer's name, which is then the one in the family's mail. He can
   also undo Monday's "done" on Sunday, to read the notes again. A coordinator who has been turned
   away still reads them.
6. **A hard week that's said late is lost.** Ann says so at 23:00 on Sunday, and the coordinator is
   mailed that a family has. On Monday morning neither the plan nor Ann's page under Members says
   which family it was. Should last week's still show?
7. **A family can end up with none while another has four.** Wes offers five. He takes Bo's meal and
   all four of Ann's, cancels Bo's, and lowers his offer to four. Likewise Ann gets none if Bo's is
   taken first and the other volunteer then withdraws.
8. **A due date that passes counts as a birth.** Unless the family corrects it, it goes first in line
   from that day, unmarked, and takes the only offer from a baby who has come.
9. **A time zone can end Sunday early, with no undo.** At 13:00 UTC on Sunday, the coordinator chooses
   Auckland. Wes loses the address for that day's visit, and going back to UTC is refused.
10. **A held-up Saturday mail can give an old number.** The relay is down at 8:00, and Wes then gives
    next week zero. The mail still comes, saying "You're down for 2 visits next week", and none
    corrects it.
