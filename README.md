# Sparring Since the Change

A fighting game team's board of which pairings have been played since either fighter was last changed. Designers post a note when they adjust a fighter. Testers check in after sparring, and say whether the pairing felt sound or broken. The board draws every pairing as fresh, outdated, broken or never tried, and proposes the next session's bouts.

    ADMIN_EMAIL=you@example.com ADMIN_PASSWORD=a-long-password stet run --watch

Open http://127.0.0.1:8081 and sign in with those details, which make you the team's lead. Add the fighters, and then invite people, or let in those who make their own accounts. Mail is printed until you set up a relay. The server also starts with no settings, but then has no lead to let anyone in. It needs Node 22.15 or later.

NOTES.md has the rules, who may do what, and the questions that the brief left open.

## What's proved
`stet prove` shows these for every input.

- **A pairing is the same whichever fighter is named first** (share/pairing.stet).
- **A pairing's status follows from its reports.** It's fresh only if someone has played both fighters as they are now, and nobody says that those versions are broken, leaving out withdrawn reports (src/standing.stet). Fetching a pairing's reports and its fighters' versions from the store is only tested.
- **A fighter's new version outdates each tried pairing that includes it, and alters no other status.** That's proved of the function that works out a status, and separately that posting a change adds one to that fighter's version and to nobody else's. That the board joins the two is only tested.
- **A report is saved for the versions that it names,** and a newer version is never a reason for the store to refuse it (`add_report` in src/edits.stet). That the page sends the versions that it showed is only tested.
- **The session list has each changed fighter exactly once,** no bout without one, and is in order of neglect, beginning with the most neglected pairing that has one (src/planner.stet). That assumes that the grid has every mirror match. Building the grid, finding the changed fighters, and the "Fewest bouts" list are only tested.
- **No mutation can** erase a fighter, a change or a report, alter a report but to withdraw it, report on a version that doesn't exist, or add a version without a note. Nor can one let anyone below a designer edit a fighter, or anyone post, report or take a bout in another's name (src/rules.stet). These take the store library's word for how it keeps rows, and are also checked on every save.

## What's only tested
Nothing about the page is proved. `stet test` opens it for several people at once, and reads back the grid, the counts and the lists. It also covers lost replies, restarts, and a change that's posted while a report is being written or sent, and it compares the server with a plain whiteboard over random steps (src/model.tests).

The game's tables are private, and a query needs a `Teammate` to read them (src/access.stet). That someone who hasn't been let in learns nothing from any reply is tested. `stet test --scripts` also runs the built server with 90 fighters and 5,000 reports.

The server can't know which build a tester really played. It takes their word for the versions, as it does for the verdict.

## The code
Start with src/rows.stet and src/state.stet for the data, and then src/standing.stet and src/planner.stet for the idea. The other files in src/ export what the screens in site/src/ call, and share/ has what both sides use. src/sample_team.tests sets up a team for taking screenshots. After changing a saved type, run `stet accept`.

The page uses Stet's look, data tables, dialogs, menus, tabs, toasts, tooltips and list keys. It leaves out these:
- **extra/data_table, for the grid alone.** That's a matrix with headings on both axes, and has no records to sort, search or turn into cards.
- **extra/zoomable.** A large grid scrolls instead, which keeps the fighters' names in view.
- **widgets/combobox.** A roster fits in a plain select, which finds a name as it's typed and suits a phone.

## Putting it online
Stet's pages are experimental, and `stet doc KNOWN.pages` lists their known bugs.

For a hosting service, run `stet release --verify --target x86_64-linux-gnu` and then `stet deploy docker`, which adds a Dockerfile and out/backup. Ship everything in out/, and give it these settings. `stet doc DEPLOY BACKUPS` has the rest.
- HOST=0.0.0.0 serves other machines, and PORT is 8080 by default. HOSTS lists the names that people call it by, separated by commas, such as notes.example.com or a router's nas.lan or nas.fritz.box. The server refuses any other, apart from an address or a local name such as localhost.
- STET_BEHIND_PROXY=https says that a proxy in front of it handles TLS. With no proxy, as on a local network, set it to `none`. Passwords and cookies then travel unencrypted.
- DATA is the folder that it saves in, which has to be on a disk that lasts. After the first start, set DATA_THERE=1, so that it won't start empty if that disk is missing. Back it up with `out/backup --from FOLDER --to NEW_FOLDER`, and never with cp.
- ADMIN_EMAIL and ADMIN_PASSWORD add a lead. Use an address that's yours, since its mail can reset the password. If no lead can sign in, a new address adds another. Any lead can demote or disable the others.
- SMTP is the mail relay's HOST:PORT, and SMTP_LOGIN is user:password@HOST if it needs a login. MAIL_FROM is the sender's address, and SITE_URL is where a mail's links lead.
