# Sparring Since the Change

A fighting game team's board of which pairings have been played since either fighter was last changed. Designers post a note when they adjust a fighter. Testers check in after sparring, and say whether the pairing felt sound or broken. The board draws every pairing as fresh, outdated, broken or never tried, and proposes the next session's bouts. For a playtest night, a designer deals the bouts that are due onto a sheet for each station, and everyone follows its progress. The designer can leave out fighters who are about to be reworked, unless they're recently changed.

    ADMIN_EMAIL=you@example.com ADMIN_PASSWORD=a-long-password stet run --watch

Open http://127.0.0.1:8081 and sign in with those details, which make you the team's lead. Add the fighters, and then invite people, or let in those who make their own accounts. Mail is printed until you set up a relay. The server also starts with no settings, but then has no lead to let anyone in. It needs Node 22.15 or later.

The screens follow changes as they're posted, so the check-in form asks which version was played if a fighter was changed while that tab was open. Taking a bout keeps its versions in any tab, and a bout that's left on your own playtest sheet starts at the sheet's. Otherwise, check the version that the form offers, since it has these limits:
- **A new tab, or a reload of any screen but that form, starts afresh.** It offers the latest version, with only a notice if that's under an hour old. A tab may also reload by itself, on a phone or when its session ends.
- **A sheet gives its versions only until someone reports on that bout.** Until then they come before those on the screen that you pressed Check in on, and the form warns of a newer one.
- **A bookmark of the form counts as a reload, and doesn't ask.** In a tab that was loaded before a change, it offers the old version, with a warning.
- **In a browser that refuses storage,** a reloaded form keeps its versions, choices and questions, but offers the latest for a fighter who hasn't been on it.

Each form keeps its own unsaved verdict and notes through Back, Forward and a reload. Pressing Check in again opens a new one. Where the page can't put notes back, as when their save may have worked, it quotes them in a notice. Without storage, a reload loses them.

NOTES.md has the rules, and who may do what.

## What's proved
`stet prove` shows these for every input. All but two are about what the server saves and sends. What the screens draw from that, including the names and versions in a bout's title, is only tested. Below, a withdrawn report counts for nothing, an *active* fighter is one who isn't retired, and a *recently changed* one is active and has no report on their latest version.

- **A pairing is the same whichever fighter is named first** (share/pairing.stet).
- **The grid has each pairing of the active fighters once, and no other** (src/board.stet). Each has its fighters' latest versions, and its status and the time last played follow from its reports. It's fresh only if someone has reported on both fighters as they are now, and nobody says that those versions are broken.
- **Posting a change outdates each tried pairing on the grid that includes the fighter, and alters no other status** (src/promises.stet). Rewording a note, and editing or retiring a fighter, alter no version and no report.
- **Checking in saves one report, for the versions that the form sent** (src/reports.stet). Someone on the team is refused only for a fighter or a version that has never existed, two versions in a mirror match, or a note that's too long. If a change is posted first, the report is still accepted, and the pairing is outdated (src/promises.stet).
- **A fighter's screen is sent every active fighter's pairing with them, or every fighter's if they're retired,** and no other (src/board.stet). The order, and that each leads to the check-in form, are only tested.
- **Naming a fighter on the check-in form never alters a version that was chosen for one who stays on it** (site/src/shown_versions.stet). Choosing a version marks it as chosen in each corner that has that fighter.
- **Naming a fighter never gives anyone else a later version than the tab remembers,** unless the tester took that bout at it (site/src/shown_versions.stet).
  - If the bout isn't taken, a fighter whom the form is asking about gets no version. Any other gets that bout's version on the tester's own sheet, if it's left there and is no later than the tab remembers.
  - The rest of the form is only tested: that its address keeps the choices through a reload or Back, what the tab remembers, whom it asks about, which bouts it's told are left, that a taken bout's versions are used, and that it sends the versions that it shows.
- **Both session lists play every recently changed fighter** (src/session.stet and src/session_claims.stet). Each bout is a square of the grid that has such a fighter, and a list's bouts are in order of how long they've been neglected. How ties are broken is only tested.
  - **"Most neglected" has each of those fighters exactly once.** It passes over a pairing only if one of that pairing's changed fighters has a bout that has waited as long.
  - **"Fewest bouts" has half as many bouts as there are changed fighters, rounded up,** so no list could be shorter. It may pass over the pairing neglected longest, and with an odd number, one fighter may play twice. That the odd one out gets their most neglected pairing is only tested.
- **A playtest starts with a bout for every recently changed fighter, and no pairing twice** (src/planning.stet). Each bout is between active fighters at their latest versions, and has no report on those. There are no more bouts than the sheets can hold in all. The preview, which other bouts are chosen, their order, the dealing, and when Start is refused are only tested.
- **A playtest has no bout with a fighter whom it names as left out** (src/planning.stet and src/playtests.stet). Start leaves out just the active fighters among those that it's asked to, and is refused if one doesn't exist. That the form sends its ticks, and that the playtest names every one of them, in order, are only tested.
- **Start adds one playtest and alters nothing else in the game,** whoever is left out (src/planning.stet). So the board's squares and the other playtests stay as they were. That the session list makes the same choices afterward is only tested.
- **A playtest's bout never counts as played without a report on exactly its versions** (src/outcomes.stet and src/playtests.stet). Each bout on a sheet was chosen at Start, and is sound, broken, not needed, left or not played by the rules in NOTES.md. That no bout is missing from the sheets, the counts in the progress line, and which reports came before the playtest's end are only tested.
- **Someone who hasn't been let in gets the same refusal from every call about the game,** whatever is saved (src/privacy.stet). The proof says nothing of how long a refusal takes. It lists those calls, and src/privacy.tests checks that none is missing. That the other calls, which are for accounts, live updates and the page itself, tell nothing about the game is only tested.
- **No call can** do any of these (src/rules.stet), which are also checked on every save:
  - erase a fighter, a change or a report, or add a version without a note
  - alter a report, except that a lead can withdraw it, as can its tester while they're on the team
  - report on a version that doesn't exist, take a bout at one, or move a taken bout to other versions
  - let anyone below a designer edit a fighter or post a change, or anyone but its author reword a note
  - let anyone post, report, or take or put back a bout for another's account. The name that's shown for an account is its owner's to choose, and may be the same as another's.
  - erase a playtest, alter its bouts, their versions or who is left out, reopen it, or let anyone below a designer start or end one
  - put someone else on a sheet or take them off, or alter who is on a playtest that has ended

The proofs take the libraries' word for how rows and indexes are kept, and for who is calling and in what role. They don't rule out a panic, or a save that fails. Some rest on every report being on versions that exist, and every fighter's version having a note. That's proved of each mutation, and checked on the rows that a new release starts with (`State.invariants`).

## What's only tested
Nothing else about the page is proved. `stet test` opens it for several people at once, and reads back the grid, the counts and the lists. It also covers lost replies, restarts, and a change that's posted while a report is being written or sent, or a bout taken. src/check_in_form.tests takes random steps on the check-in form, and checks that no post alters the versions that it sends. It also takes them from when a tab is loaded, and checks that each report is for versions that the tester knew of, chose or took. src/version_question.tests checks when the form asks, and what it shows, and src/sheet_versions.tests does that for someone on a sheet.

Three files check these on drawn inputs too:
- src/chosen_versions.tests, that each fighter is at the version last chosen, or else at the one that the rules give.
- src/form_history.tests, that each form in a tab's history shows and saves only its own verdict and notes. A scene can't go several steps at once, so it presses Back or Forward with the network down, which skips the screens between.
- src/roster_search.tests, that the search lists just the rows that show its words.

src/retired_pairings.tests checks in every pairing of three fighters by its links, whichever of them are retired.

src/model.tests compares the server with a plain whiteboard over random steps, in which four people post, report, withdraw, take bouts, run playtests with or without some fighters, and add, rename and retire fighters. It and the scenes check these, which aren't proved:
- The fixes to confirm and the five other bouts beside the list. The rule for whether one pairing has a fix is proved (src/standing.stet).
- Who is shown as playing a bout, and that it stays taken until it's put back or checked in.
- That someone who may withdraw a report, take a bout, reword a note or edit the roster isn't refused.
- Who is shown on a sheet, the notes on its bouts, the list of past playtests, and the sheet that the session list names.
- The order of the fighters, the names and notes that are shown, a pairing's history and the activity feed.

That only a lead can let people in, give roles or learn an email address is tested (src/access.tests and src/people.tests). That only a lead can set someone else's name, that no two fighters share one, and that only one playtest is open are checked on every save. That spaces and invisible characters don't make a fighter's name different is only tested. `stet test --scripts` also runs the built server with 90 fighters, 5,000 reports and playtests of 360 bouts, one with 63 fighters left out. Three tests, of a click outside a dialog and of layouts on a phone, run only with `stet test FILE --browser`.

The server can't know which build a tester really played. It takes their word for the versions, as it does for the verdict.

## The code
Start with src/rows.stet and src/state.stet for the data, and then src/standing.stet and src/planner.stet for the idea. src/planning.stet starts a playtest, and src/outcomes.stet says how its bouts stand. Most other files in src/ export what the screens in site/src/ call, and share/ has what both sides use. site/src/tab_memory.stet has the versions that a tab remembers, and the check-in form has the rest of what it knows of them in its address. src/facts.stet has the words that the claims are written in, and like src/promises.stet, src/privacy.stet, src/session_claims.stet and src/planner_lemmas.stet, it's never run. src/sample_team.tests sets up a team for taking screenshots. After changing a saved type, run `stet accept`.

The page uses Stet's look, combobox, data tables, dialogs, menus, tabs, toasts, tooltips and list keys. It leaves out these:
- **extra/data_table, for the grid and the playtests.** The grid is a matrix with headings on both axes, and has no records to sort, search or turn into cards. A sheet and the past playtests are lists in a fixed order, with no columns.
- **extra/zoomable.** A large grid scrolls instead, which keeps the fighters' names in view.
- **widgets/combobox, for naming one fighter.** A roster fits in a plain select, which finds a name as it's typed and suits a phone.
- **Its MultiSelect, for "Leave out".** That takes a chosen fighter off the list, where the form has to list them all with ticks. So it uses the Combobox that ticks several.

## Putting it online
Stet's pages are experimental, and `stet doc KNOWN.pages` lists their known bugs.

For a hosting service, run `stet release --verify --target x86_64-linux-gnu` and then `stet deploy docker`, which adds a Dockerfile and out/backup. Ship everything in out/, and give it these settings. `stet doc DEPLOY BACKUPS` has the rest.
- HOST=0.0.0.0 serves other machines, and PORT is 8080 by default. HOSTS lists the names that people call it by, separated by commas, such as notes.example.com or a router's nas.lan or nas.fritz.box. The server refuses any other, apart from an address or a local name such as localhost.
- STET_BEHIND_PROXY=https says that a proxy in front of it handles TLS. With no proxy, as on a local network, set it to `none`. Passwords and cookies then travel unencrypted.
- DATA is the folder that it saves in, which has to be on a disk that lasts. After the first start, set DATA_THERE=1, so that it won't start empty if that disk is missing. Back it up with `out/backup --from FOLDER --to NEW_FOLDER`, and never with cp.
- ADMIN_EMAIL and ADMIN_PASSWORD add a lead. Use an address that's yours, since its mail can reset the password. If no lead can sign in, a new address adds another. Any lead can demote or disable the others.
- SMTP is the mail relay's HOST:PORT, and SMTP_LOGIN is user:password@HOST if it needs a login. MAIL_FROM is the sender's address, and SITE_URL is where a mail's links lead.
