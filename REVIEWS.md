# Reviews

The bug below, and gaps 1, 6, 13 and 14, have since been fixed. The other gaps stand.

## January 9, 2027, at d60a2bc

**No bug found.** Some known gaps could hurt a user, and are listed below for the owner.

### What was tried
- **The built server, with a relay on the same machine.** With 300 families, 60 volunteers took chores
  and changed usual numbers at once, repeated their calls, and met a kill and a restart. Nobody went
  over an allowance or an offer, and the plan took 3 ms. Also a stranger's calls, dates from year 0
  to 9999, and names with line breaks, markup or 100 emoji. A second server on the same data is
  refused, and a log that's cut short opens with a warning.
- **Mail.** 180 mails waited out a refusing relay and three kills, and came once and in order. Up to
  ten bad addresses, or one slow one, delayed nobody else. A kill while sending repeated one mail, as
  README.md warns.
- **The page, in scenes and in pictures.** Tabs left open over midnight and into Monday, lost and late
  replies, double presses, two parents editing their notes, a visit or a plan that changes under a
  decision, the longest address, the largest allowance, and browsers in far time zones.
- **Accounts.** Joining with an invited address, inviting over a higher rank, disabling a volunteer
  whose page shows notes, and an ADMIN_EMAIL that a member already has.

### For the owner to decide, worst first
Each was seen, and README.md or NOTES.md allows it. Each starts on Monday, March 1, 2027, with the
default allowance. Ann's baby is a day old, Bo's is ten weeks old, and both have listed a meal.

1. **Once a week ends, a family can't turn away its volunteers.** Wes visits Ann on Sunday evening.
   On Monday her page has no visit, and so no "Turn away". He takes her next meal, and has her notes
   again before she can stop him. Should her page list earlier volunteers?
2. **An ordinary take can leave the newest baby with nothing.** Ann also volunteers. She and Wes
   offer one each, and Ann 1, Bo 1 is confirmed. Wes takes Bo's meal, with no warning. The only offer
   left is Ann's own, so it goes unused and she gets no visit, though nobody withdrew. Her page still
   says "You have 1 visit". The coordinator is only told afterwards. Should Bo's chore be kept for
   Ann to take?
3. **Turning a volunteer away can stall the group, week after week.** Wes is the only volunteer, with
   a usual number of 1, and Ann has turned him away. Next week's plan is Ann 1, Bo 0, so his board is
   empty and nobody is visited. The plan's page shows no warning. If he offers 5 and it's Bo who has
   turned him away, Ann gets one visit and her other three stay on hold. Should the plan say why, or
   pass such an offer on?
4. **A family can jump the line and leave no mark.** Ann 1, Bo 1 is confirmed, and one of the two
   offers is withdrawn. Bo changes the date to today, which opens Bo's chore and closes Ann's with no
   confirmation. Wes takes it, and Bo changes the date back. Ann has no visit, and the mark has gone.
   Removing a family and welcoming it back also clears its mark, unseen.
5. **One offer of one visit opens ten families' notes a week.** Wes takes, reads and cancels at each.
   He can first take another volunteer's name, which is then the one in the family's mail. He can
   also undo Monday's "done" on Sunday, to read the notes again. A coordinator who has been turned
   away still reads them.
6. **A hard week that's said late is lost.** Ann says so at 23:00 on Sunday, and the coordinator is
   mailed that a family has. On Monday morning neither the plan nor Ann's page under Members says
   which family it was. Should last week's still show?
7. **A family can end up with none while another has four.** Wes offers five. He takes Bo's meal and
   all four of Ann's, cancels Bo's, and lowers his offer to four. Likewise Ann gets none if Bo's is
   taken first and the other volunteer then withdraws.
8. **A due date that passes counts as a birth.** Unless the family corrects it, it goes first in line
   from that day, unmarked, and takes the only offer from a baby who has come.
9. **A time zone can end Sunday early, with no undo.** At 13:00 UTC on Sunday, the coordinator chooses
   Auckland. Wes loses the address for that day's visit, and going back to UTC is refused.
10. **A held-up Saturday mail can give an old number.** The relay is down at 8:00, and Wes then gives
    next week zero. The mail still comes, saying "You're down for 2 visits next week", and none
    corrects it.

## January 9, 2027, a second look, at d39e8e0

**One small bug,** on the family's page. Seven more gaps are listed for the owner. Each case starts as
those above do.

### The bug
**On a slow connection, "How many visits would you like?" loses a family's last choice.**
- **Input.** Ann has four visits confirmed, and the list reads "As many as we can have". In Chromium,
  with 400 ms of latency, she tabs to it and presses Down three times, 300 ms apart.
- **The right answer** is "No more than 3 a week", since NOTES.md lets a family ask for fewer than
  it's allowed, and that's what she asked for. It's what she gets with 200 ms of latency. With 400,
  the same presses in the coordinator's Extra list give +3.
- **What it did.** After each press the list went back to "As many as we can have". It then saved
  "No more than 1 a week", and three of her chores closed. That happened four times out of four.
- **It can also lose an undo.** In a scene where the reply is 3 s late, she picks 1 by mistake, and a
  second later picks "As many as we can have", which the list is already showing. It ends at 1, and
  with four visits on offer, next week's plan is Ann 1 too.
- **How bad.** There's no message, but the page shows the saved number once the reply comes, so she
  can choose again if she notices.

### What was tried
- **The built page in Chromium,** also over plain http as nas.lan. Ranking by keyboard and by touch,
  double taps, slow connections, and a zone that's typed but not picked. After signing out, neither
  Back nor a second tab had the notes. With 252 families and the processor slowed four times, the
  plan, Members and the board each opened within 1.3 s.
- **Upgrades.** Data from each of the three earlier layouts opened with its plan, notes and visits
  unchanged, and mail that was waiting was sent. An earlier build then refuses to start on it.
- **The built server.** Forty bad addresses delayed another person's mail by 2 s at most. Also all
  598 zones, SITE_URL missing or with a slash or a path, one person's idempotency key sent by another,
  and a call from another site. No notes reached the log.
- **Scenes.** A full disk at 8:00, changes made offline or overtaken by a later one, a dialog whose
  row changes under it, bad numbers in the allowance, a session that ends during typing, a
  coordinator who is demoted while reading notes, and a restart after the first admin is disabled.
- **Not tried: backups and the Dockerfile.** `stet deploy docker` needs a tool that this copy of Stet
  lacks. `stet release` passed, though it couldn't do `--verify`, for a like reason.

### For the owner to decide, worst first
Each was seen, and README.md or NOTES.md allows it. They're numbered on from the list above.

11. **A coordinator can't turn down a false arrival date.** There's one offer, and Bo changes the date
    to today. The plan is Bo 1, Ann 0, and it's marked, but only Bo can change the date back. If the
    coordinator pauses Bo and confirms Ann's visit, that clears the mark. Bo can then undo the pause,
    and is first in line with no mark. Only removing Bo keeps them out. Should a coordinator be able
    to correct a date?
12. **A volunteer who has drifted away still counts, and the newest baby can pay for it.** Wes and Xia
    each have a usual number of 1, and Wes stops coming. The next week, Ann 1, Bo 1 is confirmed, and
    Xia takes Bo's meal. On Sunday Ann still has no volunteer. Wes's number stands until he changes it
    or is removed. Should one that goes unused lapse?
13. **"Disable" cancels visits at one press, with no undo.** Under Accounts it doesn't ask first, or
    say that it will, as "Remove" does under Members. Wes's visit to Ann is canceled and she's mailed,
    but he isn't. "Enable" brings back neither the visit nor his place in the group, and Accounts
    doesn't say that he's still out.
14. **A volunteer is still sent to a family that's away, or whose baby hasn't come.** Wes has taken
    Ann's meal for Wednesday. The coordinator presses "Pause their visits", which is "For a family
    that's away". Nothing there says that his visit stays, and on Wednesday he's mailed "Today: Bring
    a meal, for ann". The same happens if Ann corrects her date to March 10.
15. **Nobody is told when a canceled chore opens again.** Wes has Bo's only visit, on Sunday, and Xia
    has one to spare. He cancels at 9:00. Only Bo is mailed, so unless Xia happens to look, the visit
    is lost that night. Should she or the coordinator hear of it?
16. **A visit that never happened loses a tie.** Ann's and Di's babies came on the same day, and
    there's one offer a week. Ann 1 is confirmed, and nobody takes it. Next week's plan is Di 1, Ann 0.
17. **A family that has left can't erase its address.** Once its account is disabled it can't sign in,
    and nobody else can change its notes. Coordinators can still read them, door key and all. Should
    leaving erase them?
