# Sparring Since the Change

This is a web app for the team that makes a fighting game. It shows which pairings of fighters have been played since either fighter was last changed, and which to play next.

Designers post a note when they adjust a fighter, which gives that fighter a new version. Testers check in after sparring, and say whether the pairing felt sound or broken. The board draws every pairing as fresh, outdated, broken or never tried. The session list proposes a few bouts that get every changed fighter played. For a playtest night, a designer deals the bouts that are due onto a sheet for each station, and everyone follows its progress.

NOTES.md has the rules, and who may do what.

## Trying it
You need Stet, and Node 22.15 or later. Start the server in this folder:

    ADMIN_EMAIL=you@example.com ADMIN_PASSWORD=a-long-password stet run --watch

Open http://127.0.0.1:8081 and sign in with that address and password. You're the team's lead, so you can do all that a designer or a tester can.

1. **Add two fighters.** Press "Set up the roster" and then "Add a fighter". Add Aiko, add Bruno, and press Done.
2. **Open the Board.** It has three pairings that were never tried: Aiko against Bruno, and each fighter's mirror match. "Next session" proposes "Aiko v1 vs Bruno v1".
3. **Check in.** Press "Check in", name Aiko and Bruno, choose Sound, and press "Save report". Their pairing is now fresh, and "Next session" says "No fighter is waiting to be played."
4. **Post a change.** Press "Post a change", choose Aiko, type "Faster jab", and press Post. Aiko against Bruno is now outdated.
5. **Open Session.** The list has "Aiko v2 vs Aiko v2", with your note, since a pairing that was never tried has waited longest. "Aiko v2 vs Bruno v1" is beside it, under "If there's time".

To bring in the team, invite them on the People screen, or let in those who make their own accounts. Mail is printed until you set up a relay. The server also starts with no settings, but then has no lead to let anyone in.

## What's proved
`stet prove` shows these for every input. Here a withdrawn report counts for nothing, and an *active* fighter is one who isn't retired. A *recently changed* fighter is an active one with no report on their latest version.

**The board** (share/pairing.stet, src/board.stet and src/promises.stet)
- A pairing is the same whichever fighter is named first.
- The grid has each pairing of the active fighters once, at their latest versions. Its status and when it was last played follow from its reports.
- A pairing is fresh only if someone has reported on both fighters as they are now, and nobody says that those versions are broken.
- Posting a change outdates each tried pairing on the grid that has that fighter, and alters no other status. Rewording a note, and editing or retiring a fighter, alter no version and no report.
- A fighter's screen is sent their pairings with the active fighters, or with everyone if they're retired.

**Checking in** (src/reports.stet, src/promises.stet and site/src/shown_versions.stet)
- The server saves one report, on the versions that the form sent. If a change is posted first, the report is still accepted, and the pairing is outdated.
- It refuses someone on the team only for a fighter or a version that never existed, two versions in a mirror match, or a note that's too long.
- The form's rule for naming a fighter keeps the chosen version of anyone who stays on the form. It gives nobody else a later version than the tab remembers, unless the tester took that bout at it.

**The session list** (src/session.stet)
- It comes as "Most neglected" or as "Fewest bouts", and both play every recently changed fighter. Each bout is a pairing on the grid with such a fighter, and the bouts are in order of neglect.
- "Most neglected" has each of those fighters once. It passes over a pairing only if one of its changed fighters has a bout that has waited as long.
- "Fewest bouts" has half as many bouts as there are changed fighters, rounded up.

**Playtests** (src/planning.stet, src/outcomes.stet and src/playtests.stet)
- A playtest starts with a bout for every recently changed fighter, no pairing twice, and no more bouts than its sheets can hold. Each bout is between active fighters at their latest versions, and has no report on those.
- Start leaves out just the active fighters among those that it's asked to, and no bout has one of them. It adds one playtest, and alters nothing else in the game.
- Each bout on a sheet was chosen at Start, and never counts as played without a report on exactly its versions.

**Who may do what** (src/privacy.stet and src/rules.stet)
- Someone who hasn't been let in gets the same refusal from every call about the game, whatever is saved.
- No fighter, change, report or playtest is erased, and no version is added without a note.
- Nobody reports on a version that doesn't exist, or takes a bout at one. A taken bout keeps its versions.
- A report is only altered by being withdrawn, by its tester or a lead. Only its author can reword a note.
- Only a designer or a lead edits a fighter, posts a change, or starts or ends a playtest. A playtest keeps its bouts and who is left out, and one that has ended can't be reopened, joined or left.
- Nobody posts, reports, takes or puts back a bout, or joins or leaves a sheet for another's account.

The proofs take the libraries' word for how rows are kept, and for who is calling and in what role. They don't rule out a panic or a failed save, and say nothing of how long a refusal takes. Some assume that every report is on versions that exist, and that every version has a note. That's proved of each mutation, and checked on the rows that a new release starts with.

## What's only tested
`stet test` opens the page for several people at once and reads it back, through lost replies and restarts. It also takes random steps on the server and on the check-in form, and compares each with a plain model. Take whatever isn't listed above as only tested, and these in particular:
- **Everything that the screens draw,** including names, titles, notes, counts, searches, and the order of the fighters.
- **The rest of the check-in form.** That's what a tab remembers, whom the form asks about, that it uses a taken bout's versions, that it sends what it shows, and what it keeps through a reload or Back.
- **The rest of the session list.** That's how ties are broken, the bout of an odd one out, the bouts beside the list, and who is shown as playing one.
- **The rest of a playtest.** That's the planning form and its preview, when Start is refused, which other bouts are chosen, the dealing, that no bout or left-out name is missing, who is shown on a sheet, and which reports came before the end.
- **That someone who may do a thing isn't refused,** such as withdrawing a report, taking a bout or editing the roster.
- **Accounts.** Only a lead can let people in, give roles or learn an email address, and the calls for accounts, live updates and the page tell a stranger nothing about the game. A test also checks that the proof about strangers leaves out no other call.

Three rules are checked on every save instead: only a lead can set someone else's name, no two fighters share a name, and only one playtest is open.

`stet test --scripts` also runs the built server with 90 fighters, 5,000 reports and playtests of 360 bouts. Three tests, of a click outside a dialog and of layouts on a phone, run only with `stet test FILE --browser`.

## The check-in form's limits
The server can't know which build a tester really played. It takes their word for the versions, as it does for the verdict.

The form asks which version was played if a fighter was changed while that tab was open. Taking a bout keeps its versions in any tab, and a bout that's left on your own playtest sheet starts at the sheet's. Otherwise, check the version that the form offers:
- **A new tab, or a reload of any screen but that form, starts afresh.** It offers the latest version, with only a notice if that's under an hour old. A tab may also reload by itself, on a phone or when its session ends.
- **A sheet gives its versions only until someone reports on that bout.** Until then they come before those on the screen that you pressed Check in on, and the form warns of a newer one.
- **A bookmark of the form counts as a reload, and doesn't ask.** In a tab that was loaded before a change, it offers the old version, with a warning.
- **In a browser that refuses storage,** a reloaded form keeps its versions, choices and questions, but offers the latest for a fighter who hasn't been on it.

Where the page can't put a form's unsaved notes back, as when their save may have worked, it quotes them in a notice. Without storage, a reload loses them.

## The code
The server is in src/, the page is in site/src/, and share/ has what both use.
- Start with src/rows.stet and src/state.stet for the data, and then src/standing.stet and src/planner.stet for the idea. After changing a saved type, run `stet accept`.
- src/planning.stet starts a playtest, and src/outcomes.stet says how its bouts stand. Most other files in src/ export what the screens call.
- site/src/form_state.stet says what the check-in form holds, and site/src/tab_memory.stet what a tab remembers.
- src/facts.stet has the words that the claims are written in. Like src/promises.stet, src/privacy.stet, src/session_claims.stet and src/planner_lemmas.stet, it's never run.
- Most tests are beside the code that they check, and src/model.tests compares the server with a whiteboard. src/check_in_form/ has the form's tests, in a file for each rule. src/testing/ has the fighters and the helpers that tests share, and a sample team for screenshots.

The page uses Stet's look, combobox, data tables, dialogs, menus, tabs, toasts, tooltips and list keys. It leaves out these:
- **extra/data_table, for the grid and the playtests.** The grid is a matrix with headings on both axes, and has no records to sort, search or turn into cards. A sheet and the past playtests are lists in a fixed order, with no columns.
- **extra/zoomable.** A large grid scrolls instead, which keeps the fighters' names in view.
- **widgets/combobox, for naming one fighter.** A roster fits in a plain select, which finds a name as it's typed and suits a phone.
- **Its MultiSelect, for "Leave out".** That takes a chosen fighter off the list, where the form has to list them all with ticks. So it uses the Combobox that ticks several.

## Putting it online
Stet's pages are experimental, and `stet doc KNOWN.pages` lists their known bugs.

For a hosting service, run `stet release --verify --target x86_64-linux-gnu` and then `stet deploy docker`, which adds a Dockerfile and out/backup. Ship everything in out/, and give it these settings. `stet doc DEPLOY BACKUPS` has the rest.
- HOST=0.0.0.0 serves other machines, and PORT is 8080 by default. HOSTS lists the names that people call it by, separated by commas, such as notes.example.com or a router's nas.lan or nas.fritz.box. The server refuses any other, apart from an address or a local name such as localhost.
- STET_BEHIND_PROXY=https says that a proxy in front of it handles TLS. With no proxy, as on a local network, set it to `none`. Passwords and cookies then travel unencrypted.
- DATA is the folder that it saves in, which has to be on a disk that lasts. After the first start, set DATA_THERE=1, so that it won't start empty if that disk is missing. Back it up with `out/backup --from FOLDER --to NEW_FOLDER`, and never with cp.
- ADMIN_EMAIL and ADMIN_PASSWORD add a lead. Use an address that's yours, since its mail can reset the password. If no lead can sign in, a new address adds another. Any lead can demote or disable the others.
- SMTP is the mail relay's HOST:PORT, and SMTP_LOGIN is user:password@HOST if it needs a login. MAIL_FROM is the sender's address, and SITE_URL is where a mail's links lead.
