# Notes

## Open questions
None.

## Rules that must always hold

### Who may do what
| | Waiting | Tester | Designer | Lead |
|-|-|-|-|-|
| See the fighters, change notes, reports, board and playtests | | yes | yes | yes |
| Take a bout, check in, and withdraw their own report | | yes | yes | yes |
| Join a playtest's sheet, move or leave | | yes | yes | yes |
| Add, rename and retire fighters, post a change, and correct their own note | | | yes | yes |
| Preview, start and end a playtest | | | yes | yes |
| Withdraw anyone's report, let people in, give roles and see email addresses | | | | yes |

Anyone can make an account, and learns nothing about the game, from any call, until a lead lets them in.

### The board
- Changing a fighter outdates exactly the pairings that include it.
- A pairing is the same whichever fighter is named first.
- A pairing is never fresh unless somebody has played both fighters as they are now, and no report says that it's broken as it is now.
- The session list gets every recently changed fighter played, and starts with the pairings neglected longest.

### Checking in
- A report belongs to the versions that the tester was shown, or last chose for a fighter who has been on the form ever since. A change that's posted after their page was loaded never gets the report onto the new version, unless they've chosen that version or taken a bout at it.
- A form never shows or saves a verdict or notes that were entered on another form.
- Every pairing can be checked in by following the screens, whoever is retired.

### The record
- A fighter's version goes up by one with each change note, and in no other way.
- No fighter, change, report or playtest is ever erased. A note's wording can be corrected, and a report can be withdrawn.
- Nobody can post, report, take a bout, or join or leave a sheet for someone else's account.
- Nobody can report on a version that doesn't exist yet, or take a bout at one.
- A bout that's taken keeps its versions until the tester puts it back, or checks in on that pairing.

### Playtests
- A playtest has a bout for every fighter who was recently changed when it started, no pairing twice, and no bout with a fighter whom it names as left out. Its bouts, their versions and who is left out never change afterward.
- Leaving a fighter out changes no square of the board, no choice of the session list, and no other playtest.
- A bout never counts as played without an unwithdrawn report on exactly its versions.
- Only one playtest is open at a time. One that has ended can't be reopened or joined.

## Other rules

### People
- People may share a name, and anyone can change their own at any time. No screen says which account made a report.
- Turning a newcomer away disables their account.
- The search on the People screen also finds "Invited" and "Disabled".
- On every screen, Escape or Cancel closes a form's dialog, and drops what was typed. A click outside it does nothing.

### Fighters
- A new fighter starts at v1, and counts as recently changed. That lasts until somebody reports on their latest version, however long it takes.
- No two fighters have the same name, whatever its capitals, its invisible characters or the length of its spaces. A name can't be all invisible.
- A change can't be taken back.
- A retired fighter is off the grid and the session list, and can be brought back. Their own screen lists their pairings with every fighter, themself and other retired ones included, in the board's order. An active fighter's screen lists only active ones, and so does each list on the check-in form, apart from the fighter who is in that corner.
- The roster's search goes by the name, the style, and the version and "Since then" as they're shown. It doesn't search "Last changed" or "Pairings".

### Pairings and reports
- A mirror match is a pairing, on the grid's diagonal, and has one version for both sides.
- A later "sound" doesn't clear a "broken". The pairing is broken until a fighter in it is changed, or the report is withdrawn.
- A change leaves a pairing that nobody has tried as "never tried". A broken one becomes outdated, and is marked as a fix to confirm until someone reports on later versions, with neither fighter earlier.
- A withdrawn report stays in the history, and can't be restored.
- Reports have no quota, and a pairing's screen loads all of its own.

### The session list
- A pairing that was never tried counts as neglected longest. The rest go by when their newest report was saved, even a late one on old versions. A tie goes to the pairing with more changed fighters, and then to one that isn't a mirror match.
- "Fewest bouts" matches the changed fighters with each other, by neglect. An odd one out gets their most neglected pairing, so one changed fighter may play twice.
- A fix to confirm that's on the list is marked there. Beside the list are all the other fixes, and the five most neglected of the other pairings that are outdated or never tried.
- A bout on the list, or beside it, names its sheet if it's left in the open playtest at the same versions.
- Several people can take the same bout. The others see who has for 12 hours, or until either fighter is changed. A playtest's bout keeps its versions, so there a change doesn't hide who took it at those.

### The check-in form
- A tab remembers each fighter's version from when it first showed the game, or was first signed in as someone on the team. A fighter who is added later is remembered at v1. Saving a report on a later version makes that the remembered one.
- A fighter on the form is at the first of these that applies:
  1. **The version that the tester chose,** until they choose another or that fighter leaves the form. Answering the form's question is choosing, and so is "Use those versions". Opening a list and leaving it as it was isn't.
  2. **That of the tester's taken bout** on that pairing.
  3. **None, if the fighter had gone past their remembered version when the form opened.** The form asks which was played, once for a mirror match, and shows the notes since the remembered one. Nothing is saved until the tester chooses, however long ago the change was. A change that's posted after the form opened isn't asked about.
  4. **That of the bout on the tester's own sheet,** if the pairing is left there at a version that's no later than the remembered one.
  5. **The remembered version,** or an older one that's in the link that was followed.
- The form warns if a fighter has a later version than the one on it, or is at a latest one that's less than an hour old.
- Each press of Check in opens a new form, with no verdict or notes, even if one for that pairing was left unsaved.
- A form that's reloaded, or returned to by any number of steps back or forward, is the same form, with the same questions, choices and offered versions. It has its own unsaved verdict and notes, even if other fighters are named on it, and none once they're saved.

### Planning a playtest
- A playtest has 1 to 12 sheets, and 1 to 30 bouts a sheet. Start chooses the bouts as things then stand, even if the preview was behind.
- The "Most neglected" list comes first or, if that doesn't fit, "Fewest bouts". Then come the other fixes to confirm, and then the other outdated and never tried pairings, each by neglect, whoever has taken them. The bouts are dealt to the sheets like cards, and empty sheets are dropped.
- Start is refused if neither list fits, and says how many bouts are needed. It's also refused if there's nothing to play, and says so if that's because of who is left out.
- "Leave out" lists the active fighters in the board's order. A new planning form has nobody ticked, and one that's reloaded keeps its ticks.
- Bouts, including fixes to confirm, are chosen as if the pairings with a ticked fighter weren't on the grid. Start ignores a ticked fighter who is retired by then. It's refused for one who doesn't exist, or who is recently changed, whom the preview names.

### A playtest's sheets
- A playtest, open or past, says "Left out: Aiko and Ilya", with their present names in the board's order, even if they've since been retired. With nobody left out, there's no such line.
- A person is on one sheet at most, which they see first. Several can share one, and joining takes no bout. A person stays on it until they move or leave, even if they're no longer on the team.
- A bout is played once anyone has reported on exactly its versions. It's broken if any such report says so, and otherwise sound.
- One that isn't played is not needed while a fighter in it is retired, or the pairing has a report on later versions, with neither fighter earlier. Nothing replaces it. Any other is left.
- Progress reads "2 of 5 played, 1 broken, 1 not needed". The total leaves out those not needed, and the last two parts are omitted at zero. The board shows it for the open playtest.
- A bout that's left shows each fighter's notes, up to its version, that are newer than any version of theirs played in that pairing. It has the newest three for each fighter, and links to their screen for the rest. A v1 note is neither shown nor counted there, even if it's been reworded.
- A bout that's left has Take and Check in, which returns to the playtest. Someone who has taken that pairing, at any versions, has Put back in place of Take.
- While a playtest is open, a fighter who was changed after Start is marked, as in "Mara now v3".
- A playtest can be ended with bouts left. Its bouts are then sound, broken or not played, and all are in the total. Only reports that were saved before the end count, and one that's withdrawn later stops counting. Its sheets keep who was on them, and show those people's present names.
- Past playtests are listed newest first, with when each started and ended.
- Join, Leave and End are for the playtest that was on the screen, and are refused if that has ended, even if another is open.
