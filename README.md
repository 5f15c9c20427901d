# Help That Tapers Off

A web app for a new parents' group, which shares out its volunteers' visits. Families enter their baby's arrival date and rank the chores that they'd welcome. Volunteers say how many visits they can make, week by week or as a usual number that stands until they change it. The app shares those in rounds, newest baby first, within a weekly allowance that shrinks as each baby grows. Once a coordinator has confirmed the week, volunteers take chores and mark them done. NOTES.md has the rules and the open questions.

A family can turn a volunteer away, and a volunteer can take chores from ten families in a week at most. **The sharing takes no account of either limit.** So a plan may count on an offer that a family can't use, and that family's chore then waits for another volunteer. If it's a first visit, it holds up everyone's second ones.

People are mailed when a visit is taken, moved or canceled, when chores open to them, and at 8:00 if there's something to say about their day. Each has a switch for both kinds, under Account. If the relay is down, mail waits, and is tried again every few minutes. **A crash while sending may repeat a mail,** and so may a relay that takes one and doesn't say so.

## Starting it
It's written in Stet, and needs Node 22.15 or later to develop.

    ADMIN_EMAIL=you@example.com ADMIN_PASSWORD=… stet run --watch    # http://127.0.0.1:8081
    stet test
    stet prove

Sign in with that address, as the first coordinator, and choose your time zone under Allowance. Everyone else creates an account with a code that's mailed to them, which `stet run` prints, and waits for you to welcome them under Members. Admins give roles there, and can demote or disable each other.

src/ is the server. Start at state.stet for the data, rules.stet for how it may change, access.stet for who may see it, and sharing.stet and rounds.stet for the rounds. change_mail.stet and morning_mail.stet work out the mail, and outbox.stet sends it. terms.stet and promises.stet say what the proofs mean. site/ is the page, and share/ is used by both.

## What's proved
No call to the server can break these. They're also checked on every change.
- A volunteer can't take a family's second visit while an eligible family that has asked has none. If a first visit is canceled later, second ones that were already taken stay.
- No family's visits this week go over its allowance, whether by taking a chore, by lowering the allowance or by changing the time zone.
- A new time zone never goes back to a week that has visits, or to before one.
- No family has more visits taken than a coordinator had confirmed at the time, and no volunteer has more than they offered.
- Only a volunteer who's in the group can choose, change or clear their usual number. That leaves each week's own number as it is, and never takes this week's offer below the visits that they have.
- Nobody takes a chore that has closed for lack of offers.
- No volunteer takes a chore from an eleventh family in a week, counting canceled visits.
- A visit is never marked done before its day. Once it's marked done, only its volunteer can change it, apart from a coordinator who cancels it in its own week.
- When a family changes its arrival date, the last one that a coordinator saw stays saved. Only a coordinator can move that on, and only to the date that the family has now.
- A visit is never erased, or moved to another family, volunteer or week. A family is never erased.
- Only a coordinator can welcome or remove someone, set the allowance, add extra or confirm. Only a family can change its details, chores and notes, or whom it has turned away. Only a volunteer can make their offer, take a chore in their name and mark it done. Nobody can change someone else's mail switches.
- A mail about a visit is only written for its family or its volunteer, with the right chore, day and name. It's only written by the change that took, moved or canceled that visit, or on a morning when the visit is still planned for that day or the day before.
- No mail about a change is written for the person who made it.
- A morning mail is only written on its own date, and no date's is worked out twice.

A plan is fair at the moment that it's confirmed, whichever call saves it. That's checked as it's saved, too.
- It goes in rounds, newest baby first, with ties broken as NOTES.md says. Visits that have a volunteer stay where they are.
- While a family that's asking gets nothing, no other is given a second visit. Nor is an older baby given any, unless all the offers left are from that family's own parent.
- It stays within each family's allowance, what the family asked for, and the visits on offer. No family is given its own parent's offer. None is held back while a family could have it.

These are true of a new group, and stay true through every change and as weeks end. They aren't checked at run time.
- No family is ever over this week's allowance, and no volunteer is over this week's offer, whether that's the week's own number or their usual one.
- Nobody who is out of the group has a visit still planned for this week.
- A volunteer whom a family has turned away has no visit to it planned for this week.
- Taking a chore leaves an offer for each family ahead in line that's waiting for a confirmed first visit, unless all the offers are from that family's own parent.
- A volunteer never comes to hold a chore, and so to see a family's notes, by someone else's change.

These are proved of single functions.
- A family's allowance, who is asking, and the counts of visits taken and on offer all agree with src/terms.stet. That defines them from the saved rows, and shares no code with the server. It covers a baby's age, the steps down, the extra and which setting is in force. It also covers that a week's own number wins over a usual one, even if it's zero, and that neither counts while its volunteer is out of the group.
- Choosing or clearing a usual number saves just that, so it confirms nothing. It's only refused if the caller isn't a volunteer in the group, or would be over this week's offer.
- A new allowance begins at once, unless a family already has more visits than it allows, and is in force from next week either way.
- Under any one setting, the allowance before extras never grows as a baby gets older.
- Confirming saves just the visits in the proposal that the coordinator's page sent. It only clears a family's mark if that proposal had both of its dates as they are now.
- Every confirmed visit that a family can still have is open, unless those outnumber the offers. The offers are then shared as fairly as in a plan, among the families that have visits confirmed, and none gets more than was confirmed for it.
- Only one function can open saved notes. It does so for just the family, a coordinator, and a volunteer in the group who has a planned visit to that family this week and hasn't been turned away by it.
- For anyone else, a family's notes make no difference to a query's reply or refusal. Nor does its hard week, for anyone but itself and the coordinators. That covers the ten queries listed in src/privacy.stet, which today are all that read the group's data for a member.
- The two functions that write mail can't open saved notes.
- The check on a mail keeps just what its reader's switches, roles and standing allow, and nothing if their account is disabled. What goes to the relay has only the words that passed that check, and only that reader's address.
- The list of families for a coordinator's morning mail has just those that are asking and have no volunteer, whether or not their week is hard.

### Where the proofs stop
- They take the day from the server's clock and the zone database, and assume that the week doesn't go back by itself. Setting the clock back past a Monday would reopen last week.
- They go by the offers at the time, and a visit that has a volunteer stays. So an older baby's chore can be taken while there are offers for everyone, and a newer baby go without when one is then withdrawn.
- They count every offer as one that any family but the volunteer's own could use, whatever the two limits above allow.
- A volunteer can still take a chore, read the notes and cancel, at ten families a week that haven't turned them away. A coordinator who is turned away can still read the notes, as a coordinator. A volunteer may well guess that they've been turned away.
- Extra visits aren't kept secret. They put more chores on the board, from which a volunteer may guess that a family's week is hard.
- Mail is true when it's written. One that's held up may tell of a visit that has changed since, and a switch can't call back one that the relay has taken.
- Only the latest usual number is saved, so the data can't show what was offered by one in a week that has ended.
- They take a family's word for its arrival date, and a volunteer's that a visit was done.
- They don't cover data that an earlier release saved. That release let a new zone reopen a week, so its data could break the promises above that aren't checked at run time, until those weeks have ended. A date that was changed under it isn't marked.
- They take the library's word for the store and for who is signed in, and say nothing of a call that panics, or of how long one takes.

## What's only checked at run time
- Only a coordinator can set someone else's name.

## What's only tested
Generated weeks are played against both the server and a plain model, src/model.tests, which has its own calendar, allowances and rounds, and checks that volunteers could make every visit in a plan. That's done with and without volunteers who are also parents. They have to agree on which calls are accepted, and on the plan, the board, each volunteer's offers and which of them are usual, each family's figures, its closed chores, the mark on its date and which volunteers can read its notes. After each step, src/mail_model.tests says who should have been mailed what, word for word. Scenes and other tests cover the rest.
- Which day and week it is in a zone, and which roles count as a coordinator.
- That a call which should work does, and that a refusal says why.
- That the plan shows each changed date, and that welcoming, confirming or changing the date back clears it.
- Which chore each visit gets, and that the figures which people are sent are the ones that were proved.
- That no mutation gives away a family's notes or its hard week, and who sees everything else. That includes whom a family has turned away, and keeping the group's news from someone who hasn't been welcomed. The secrecy tests don't try choosing a password by a mailed link.
- That "usual" is shown beside the right numbers, that Saturday's mail tells the right one, and that changing a usual number mails nobody.
- That mail which should be sent is, with the right words and the right count, at 8:00 if it's the morning's. That it waits out an outage in order, is checked against the data as it is when it's sent, and is dropped on time.
- That no mail tells which family has a hard week, or that anyone was turned away. A saved letter has no room for either, though a volunteer's count leaves out a family that has turned them away, as their board does.
- Races, lost replies, crashes, accounts, and all that the page shows.

## Stet's parts
The page uses the starter's look, data_table, sortable, dialog, toasts, combobox, avatar and icons. The allowance chart and the marks for the rounds are drawn by hand, since there's no part for charts. A family adds chores with buttons, and not with MultiSelect, so that a tired parent sees all nine without typing. The list of accounts is the starter's own, and not a data_table.

## Putting it online
Stet's pages are experimental, and `stet doc KNOWN.pages` lists their known bugs.

For a hosting service, run `stet release --verify --target x86_64-linux-gnu` and then `stet deploy docker`, which adds a Dockerfile and out/backup. Ship everything in out/, and give it these settings. `stet doc DEPLOY BACKUPS` has the rest.
- HOST=0.0.0.0 serves other machines, and PORT is 8080 by default. HOSTS lists the names that people call it by, separated by commas, such as notes.example.com or a router's nas.lan or nas.fritz.box. The server refuses any other, apart from an address or a local name such as localhost.
- STET_BEHIND_PROXY=https says that a proxy in front of it handles TLS. With no proxy, as on a local network, set it to `none`. Passwords and cookies then travel unencrypted.
- DATA is the folder that it saves in, which has to be on a disk that lasts. After the first start, set DATA_THERE=1, so that it won't start empty if that disk is missing. Back it up with `out/backup --from FOLDER --to NEW_FOLDER`, and never with cp.
- ADMIN_EMAIL and ADMIN_PASSWORD add an admin. Use an address that's yours, since its mail can reset the password. If no admin can sign in, a new address adds another.
- SMTP is the mail relay's HOST:PORT, and SMTP_LOGIN is user:password@HOST if it needs a login. MAIL_FROM is the sender's address, and SITE_URL is where a mail's links lead.
