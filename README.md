# Help That Tapers Off

A web app for a new parents' group, which shares out its volunteers' visits. Families enter their baby's arrival date and rank the chores that they'd welcome. Volunteers say how many visits they can make. The app shares those in rounds, newest baby first, within a weekly allowance that shrinks as each baby grows. Once a coordinator has confirmed the week, volunteers take chores and mark them done. NOTES.md has the rules and the open questions.

## Starting it
It's written in Stet, and needs Node 22.15 or later to develop.

    ADMIN_EMAIL=you@example.com ADMIN_PASSWORD=… stet run --watch    # http://127.0.0.1:8081
    stet test
    stet prove

Sign in with that address, as the first coordinator, and choose your time zone under Allowance. Everyone else creates an account with a code that's mailed to them, which `stet run` prints, and waits for you to welcome them under Members. Admins give roles there, and can demote or disable each other. The app only sends mail about accounts, so people have to open it to see their visits.

src/ is the server. Start at state.stet for the data, rules.stet for how it may change, access.stet for who may see it, and sharing.stet for the rounds. site/ is the page, and share/ is used by both.

## What's proved
No call to the server can break these. They're also checked on every change.
- A volunteer can't take a family's second visit while an eligible family that has asked has none. If a first visit is canceled later, second ones that were already taken stay.
- No family's visits this week go over its allowance, whether by taking a chore or by lowering the allowance.
- No family has more visits taken than a coordinator had confirmed at the time, and no volunteer has more than they offered.
- A visit is never erased, or moved to another family, volunteer or week.
- Only a coordinator can welcome or remove someone, set the allowance, add extra or confirm. Only a family can change its details, chores and notes. Only a volunteer can make their offer, take a chore in their name and mark it done.

These are proved of single functions.
- The sharing goes in rounds, in the order that it's given. It stays within each family's limit and the visits on offer, and holds none back. Families are lined up with the newest baby first.
- Under any one setting, the allowance before extras never grows as a baby gets older.
- Only one function can open saved notes. It does so for just the family, a coordinator, and a volunteer in the group who has a planned visit to that family this week.

## What's only tested
- Passing that line and the offers to the sharing, and saving its answer. Each confirmation is checked as it's saved, for the limits and the rule about second visits.
- The figures that the proved rules go by: which day and week it is, a baby's age, adding extra to the allowance, and counting the visits that aren't canceled.
- How ties are broken, and which chore each visit gets.
- That a call which should work does, and that a refusal says why.
- That no reply gives away a family's notes or its hard week, and who sees everything else.
- Races, lost replies, crashes, accounts, and all that the page shows.

## Stet's parts
The page uses the starter's look, data_table, sortable, dialog, toasts, combobox, avatar and icons. The allowance chart and the marks for the rounds are drawn by hand, since there's no part for charts. A family adds chores with buttons, and not with MultiSelect, so that a tired parent sees all nine without typing. The list of accounts is the starter's own, and not a data_table.

## Putting it online
Stet's pages are experimental, and `stet doc KNOWN.pages` lists their known bugs.

For a hosting service, run `stet release --verify --target x86_64-linux-gnu` and then `stet deploy docker`, which adds a Dockerfile and out/backup. Ship everything in out/, and give it these settings. `stet doc DEPLOY BACKUPS` has the rest.
- HOST=0.0.0.0 serves other machines, and PORT is 8080 by default. HOSTS lists the names that people call it by, separated by commas, such as notes.example.com or a router's nas.lan or nas.fritz.box. The server refuses any other, apart from an address or a local name such as localhost.
- STET_BEHIND_PROXY=https says that a proxy in front of it handles TLS. With no proxy, as on a local network, set it to `none`. Passwords and cookies then travel unencrypted.
- DATA is the folder that it saves in, which has to be on a disk that lasts. After the first start, set DATA_THERE=1, so that it won't start empty if that disk is missing. Back it up with `out/backup --from FOLDER --to NEW_FOLDER`, and never with cp.
- ADMIN_EMAIL and ADMIN_PASSWORD add an admin. Use an address that's yours, since its mail can reset the password. If no admin can sign in, a new address adds another.
- SMTP is the mail relay's HOST:PORT, and SMTP_LOGIN is user:password@HOST if it needs a login. MAIL_FROM is the sender's address, and SITE_URL is where a mail's links lead.
