# Help That Tapers Off

This is a web app for a new parents' group that has fewer volunteer visits than its families could use. It gives most of them to the newest babies, and eases off as they grow.

Families enter their baby's arrival date and rank the chores that they'd like help with. Volunteers say how many visits they can make, week by week or as a usual number. The app shares those visits in rounds, newest baby first, within a weekly allowance that shrinks as each baby grows. Once a coordinator has confirmed the week, volunteers take chores and mark them done. People are mailed when a visit is taken, moved or canceled, when chores open to them, and at 8:00 if there's something to say about their day.

## Run a first week
You need Stet, and Node 22.15 or later. Start the app from this folder:

    ADMIN_EMAIL=cat@example.com ADMIN_PASSWORD=first-week stet run --watch

Once it prints "Open http://127.0.0.1:8081", open that address. The app sends no mail here, and prints each one in the terminal instead. You'll play three people: Ann has a new baby, Wes volunteers, and Cat is the coordinator. Give them all the password `first-week`, and press "Sign out" whenever it's someone else's turn.

1. **Ann signs up her family.** Press "Create an account", enter `ann@example.com`, the name `Ann` and the password, and press "Join". The terminal prints a code under "Your code to join". Enter that, and press "Join" again. Press "We have a new baby", enter `The Okafors` and yesterday's date, and press "Sign up". Her page says that a coordinator will welcome her soon. Under "What would help?", press "Bring a meal". Under "Private notes", enter an address and press "Save notes".
2. **Wes signs up to volunteer.** Create an account for `wes@example.com` in the same way, with the name `Wes`, and press "I'd like to volunteer". He's told to wait for a coordinator too.
3. **Cat welcomes them.** Sign in as `cat@example.com`, whose account the command made. "Members" has a 2 beside it. Open it, and press "Welcome" for The Okafors and for Wes. Each goes from "Waiting" to "In the group".
4. **Wes offers a visit.** Sign in as Wes, and press 1 under "This week". He has no chore to take yet.
5. **Cat confirms the week.** Sign in as Cat. Her page says "The plan has 1 visit for you to confirm." The Okafors are allowed four, but only one is on offer. Press "Confirm the visits". The terminal prints Wes's mail, "1 chore is open to you."
6. **Wes takes the chore.** Sign in as Wes, and press "Bring a meal", "Today" and "I'll do it". The meal is now under "Your visits", with Ann's address, and the terminal prints her mail, "A volunteer is coming".
7. **Wes marks it done.** Press "Mark done". The visit says "Done", and he no longer sees the address. Ann's page shows it as done too, and Cat's says "1 done".

Ctrl-C stops the app. It keeps its data in the folder data/, so delete that to start afresh.

For a real group, follow "Putting it online", below, with an address and a password of your own. Choose your time zone under Allowance before anyone takes a chore, since days are counted in UTC until you do. You can change the allowance there too. Under Members, "Accounts and invitations" is where an admin gives roles, and admins can demote or disable each other. After that, a coordinator welcomes newcomers and confirms each week's plan.

## Limits that a coordinator will meet

**Sharing**
- One chore that nobody takes holds up everyone's second visits, if it's a family's first. That lasts until someone takes it or you pause that family.
- The sharing takes no account of who has been turned away, or of the limit of ten families that a volunteer can take chores from in a week. So a plan may count on an offer that a family can't use, week after week, and it doesn't say so. That family's chore then waits for another volunteer.
- A fair plan doesn't promise the newest baby a visit, since chores can be taken in any order and then stay taken. After an older baby's is taken, a newer baby can go without if an offer is withdrawn, or if the only one left is its own parent's. One family can even end up with four visits while another has none, if its volunteer cancels and then offers fewer.
- A usual number never lapses. A volunteer who has drifted away still counts in each plan, until they change it or you remove them.
- A confirmed visit counts in next week's tie between babies who came on the same day, and as confirmed in Past weeks, even if the family then paused or nobody took it.

**Dates and visits**
- You can't correct a false arrival date. The plan marks a changed one, but it applies at once, and only the family can change it back. If you pause the family and confirm, that clears the mark, and it can undo the pause. Only removing it keeps it out.
- A family can move up the line and leave no mark, by changing its date back once its chore is taken. Welcoming a family back also clears its mark, and Members doesn't say that the date has changed.
- A due date that passes counts as a birth. Unless the family corrects it, it goes first in line from that day, with no mark.
- A volunteer can undo "done" within the week even if the family's date has since moved to after today. That visit is then planned again, until someone cancels it.
- The app takes a volunteer's word that a visit was done.
- While it's Sunday in one time zone and Monday in another, choosing the later one ends the week at once. If either week has a visit, even a canceled one, you can't go back until it's Monday in both.

**Privacy**
- With an offer of one visit, a volunteer can take a chore, read the notes and cancel, at ten families a week that haven't turned them away. They can also undo "done" later in the week, to read the notes again.
- A volunteer can change their name at any time, even to another volunteer's, and nobody is told. Lists of visits show only the current name, though Members has email addresses.
- A coordinator who has been turned away can still read that family's notes, as a coordinator.
- A volunteer may guess that they've been turned away. They may also guess that a family's week is hard, since extra visits put more chores on the board.
- A disabled family's notes stay. It can't sign in to erase them, nobody else can change them, and coordinators can still read them.

**Mail**
- When a canceled chore opens again, neither you nor the other volunteers are told at the time. Late in the week, that visit may be lost.
- If the mail relay is down, mail waits, and is tried again every few minutes. It may then give a visit or a number that has changed since. Mail about a changed visit follows it, unless the reader has switched that off, but nothing corrects a number.
- A crash while sending may repeat a mail, and so may a relay that takes one and doesn't say so. Switching mail off can't call back one that the relay has taken.

## What's proved
Stet's prover has shown that no call to the server can break these rules. "Where the proofs stop", below, says what they take for granted.

**Plans.** These hold at the moment that a plan is confirmed.
- It goes in rounds, newest baby first, with ties broken as NOTES.md says. Visits that have a volunteer stay where they are.
- While a family that's asking gets nothing, no other is given a second visit. Nor is an older baby given any, unless all the offers left are from that family's own parent.
- It stays within each family's allowance, what the family asked for, and the visits on offer. No family is given its own parent's offer.
- An offer is only left over if no family could use it, or it would be a second visit while another family has none.
- Confirming saves just the plan that the coordinator's page sent.

**Visits**
- A volunteer can't take a family's second visit while an eligible family that has asked has none. If a first visit is canceled later, second ones that were already taken stay.
- Nobody takes a visit that a coordinator hasn't confirmed, or one that has closed for lack of offers.
- Every confirmed visit that a family can still have stays open, unless those outnumber the offers. The offers are then shared by the rounds, and no family gets more than was confirmed for it.
- Taking a chore leaves an offer for each family ahead in line that's waiting for a confirmed first visit, if any volunteer could have gone to it. But the offer that's left may be from that family's own parent, who can't visit it.
- No volunteer takes a chore from an eleventh family in a week, counting canceled visits.
- A visit is never marked done before its day. Once it's done, only its volunteer can change it, though a coordinator can cancel it in its own week.
- A visit is never erased, or moved to another family, volunteer or week. A family is never erased.
- Nobody who is out of the group has a visit still planned for this week.
- Changing an arrival date to one after today cancels all of that family's planned visits this week. No change of date cancels anything else. None is canceled unless the call says that the family has agreed.
- A new time zone never goes back to a week that has visits, or to before one.

**Allowances and offers**
- No family ever has more visits than this week's allowance, which follows its baby's age, the setting in force and any extra.
- Under any one setting, the allowance before extras never grows as a baby gets older.
- A new setting begins at once, unless a family already has more visits than it allows. It then begins next week.
- No volunteer ever has more visits than this week's offer. A week's own number wins over their usual one, even if it's zero, and neither counts while they're out of the group.
- Choosing or clearing a usual number leaves each week's own number as it is, and confirms nothing. It's refused only if they aren't a volunteer in the group, or would be over this week's offer.
- When a family changes its arrival date, the last one that a coordinator saw stays saved. Only a coordinator can replace that, and only with the current date. Confirming replaces it only if the plan that their page sent had both dates.

**Who can change what**
- Only a coordinator can welcome or remove someone, set the allowance, add extra or confirm.
- Only a family can change its details, chores and notes, or whom it has turned away.
- Only a volunteer can change their own offers and usual number, take a chore in their name, and mark it done.
- Nobody can change someone else's mail switches.

**Privacy**
- A family's notes can be opened only for that family, a coordinator, or a volunteer who has a planned visit to it this week.
- A family's visits this week and its list of earlier volunteers have only its own volunteers. Between them they have everyone who has ever taken one of its chores and isn't turned away, each with a visit that it can turn them away by. The list has each once, with their current name and latest day. Sending that list for the right week, and putting it in order, are only tested.
- A volunteer whom a family has turned away has no visit to it planned this week, and so can't open its notes as a volunteer.
- A volunteer never comes to hold a chore, and so to see a family's notes, by someone else's change.
- Someone who may not open a family's notes can't learn them from anything else that they look up. Only the family and the coordinators can look up whether it said that a week was hard, whichever week that was. That covers all eleven queries that read the group's data for a member, which are listed by hand in src/privacy.stet.
- The code that writes mail about changes, and the morning mail, can't open notes.

**Mail.** The proofs cover the facts that a mail is saved with, and the check before it's sent. Putting those facts into words, and sending each mail to the person it was saved for, are only tested.
- A mail about a visit is saved only for its family or its volunteer, with the right chore, day and name. It tells of a visit that has just been taken, moved or canceled, or in the morning, of one still planned for that day or the day before.
- No mail about a change is saved for the person who made it.
- A morning mail is only worked out on its own date, and no date's is worked out twice.
- Before a mail is sent, it's cut down to what its reader's switches, roles and standing allow, and to nothing if their account is disabled. It goes to that one address.
- The families listed for a coordinator's morning mail are just those that are asking and have no volunteer, whether or not their week is hard.

### Where the proofs stop
No proof rules out any of the limits that a coordinator will meet. The proofs also take these things for granted.
- They count every offer as one that any family but the volunteer's own could use. That overlooks who has been turned away, and the limit of ten families. A volunteer's own family is only the one on the same account.
- They take a family's word for its arrival date, and a volunteer's that a visit was done.
- They take the day from the server's clock and the zone database. Setting the clock back past a Monday would reopen last week.
- They cover a mail as it's saved, so it may no longer be true when it's read.
- They cover this week's offers. Only the latest usual number is saved, so the data can't show what one offered in a week that has ended.
- They start from a new group. An earlier release let a new zone reopen a week, so data that it saved could break these rules until those weeks have ended. A date that was changed under it isn't marked. A date that was put off under an earlier release may also have left a visit planned.
- They take the library's word for the store and for who is signed in, and say nothing of a call that panics, or of how long one takes.

## What's only checked at run time
Only a coordinator can set someone else's name. That's checked on every change, and isn't proved.

## What's only tested
Generated weeks are played against both the server and a plain model, src/model.tests, which has its own calendar, allowances and rounds, and checks that volunteers could make every visit in a plan. That's done with and without volunteers who are also parents. They have to agree on which calls are accepted, and on the plan, the board, each volunteer's offers and which of them are usual, each family's figures, its closed chores, the marks on its date and its hard weeks, whom it can turn away, and which volunteers can read its notes. After each step, src/mail_model.tests says who should have been mailed what, word for word.

Other tests cover the rest, mostly with scenes that play the real page against the real server. None of the following is proved.
- The app knows which day and week it is in a zone, and which roles count as a coordinator. Only an admin can give a role.
- A call that should work does, and a refusal says why.
- The plan shows each changed date, and welcoming, confirming or changing the date back clears it.
- The plan marks a hard week for all of the next one, and the page for pausing lists a family's planned visits.
- The page asks before a new date cancels visits, and no button cancels a visit or removes anyone without asking. Accounts says who is out of the group.
- Every list and switch that saves as it's changed shows each choice at once and keeps the last, on a slow connection too.
- Each visit gets the right chore, and the figures that people are sent are the ones that were proved.
- No mutation gives away a family's notes or its hard week, and everything else is seen only by those who should see it. That includes whom a family has turned away, and keeping the group's news from someone who hasn't been welcomed. The secrecy tests don't try choosing a password by a mailed link.
- "Usual" is shown beside the right numbers, Saturday's mail tells the right one, and changing a usual number mails nobody.
- Mail that should be sent is sent to the right person, with the right words and the right count, and at 8:00 if it's the morning's. It waits out an outage in order, is checked against the data as it is when it's sent, and is dropped on time.
- No mail tells which family has a hard week, or that anyone was turned away. A saved letter has no room for either, though a volunteer's count leaves out a family that has turned them away, as their board does.
- The app copes with races, lost replies and crashes. Accounts, and all that the page shows, are only tested too.

## Changing it
`stet test` runs the tests, and `stet prove` runs the proofs. NOTES.md has the rules that a change has to keep, and AGENTS.md says how to work here.

src/ is the server, site/ is the page, and share/ is used by both. Start at state.stet for the data, rules.stet for how it may change, access.stet for who may see it, and sharing.stet and rounds.stet for the rounds. change_mail.stet and morning_mail.stet work out the mail, and outbox.stet sends it. terms.stet and promises.stet say what the proofs mean.

The page uses the starter's look, data_table, sortable, dialog, toasts, combobox, avatar and icons. The allowance chart and the marks for the rounds are drawn by hand, since there's no part for charts. A family adds chores with buttons, and not with MultiSelect, so that a tired parent sees all nine without typing. The list of accounts is the starter's own, and not a data_table.

## Putting it online
Stet's pages are experimental, and `stet doc KNOWN.pages` lists their known bugs.

For a hosting service, run `stet release --verify --target x86_64-linux-gnu` and then `stet deploy docker`, which adds a Dockerfile and out/backup. Ship everything in out/, and give it these settings. `stet doc DEPLOY BACKUPS` has the rest.
- HOST=0.0.0.0 serves other machines, and PORT is 8080 by default. HOSTS lists the names that people call it by, separated by commas, such as notes.example.com or a router's nas.lan or nas.fritz.box. The server refuses any other, apart from an address or a local name such as localhost.
- STET_BEHIND_PROXY=https says that a proxy in front of it handles TLS. With no proxy, as on a local network, set it to `none`. Passwords and cookies then travel unencrypted.
- DATA is the folder that it saves in, which has to be on a disk that lasts. After the first start, set DATA_THERE=1, so that it won't start empty if that disk is missing. Back it up with `out/backup --from FOLDER --to NEW_FOLDER`, and never with cp.
- ADMIN_EMAIL and ADMIN_PASSWORD add an admin. Use an address that's yours, since its mail can reset the password. If no admin can sign in, a new address adds another.
- SMTP is the mail relay's HOST:PORT, and SMTP_LOGIN is user:password@HOST if it needs a login. MAIL_FROM is the sender's address, and SITE_URL is where a mail's links lead.
