# Notes

## Open questions
None.

## Rules that must always hold

### Who may do what
| | Waiting | Tester | Designer | Lead |
|-|-|-|-|-|
| See the fighters, change notes, reports, board and playtests | | yes | yes | yes |
| Take a bout, check in, and withdraw their own report | | yes | yes | yes |
| Join a playtest's sheet, move or leave | | yes | yes | yes |
| Add, rename and retire fighters, post a change, and correct their own note | | | yes | yes |
| Preview, start and end a playtest | | | yes | yes |
| Withdraw anyone's report, let people in, give roles and see email addresses | | | | yes |

Anyone can make an account, and learns nothing about the game, from any call, until a lead lets them in.

### The board
- Changing a fighter outdates exactly the pairings that include it.
- A pairing is the same whichever fighter is named first.
- A report belongs to the versions that the tester was shown, even if a designer posts a change before it's saved.
- A report has the version that the tester last chose for a fighter, if that fighter has been on the form ever since.
- A form never shows or saves a verdict or notes that were entered on another form.
- A change that's posted after a tester's page was loaded never gets their report onto the new version, unless they've chosen that version or taken a bout at it.
- A pairing is never fresh unless somebody has played both fighters as they are now.
- A pairing is never fresh while a report says that it's broken as it is now.
- Every pairing can be checked in by following the screens, whoever is retired.
- The session list gets every recently changed fighter played, and starts with the pairings neglected longest.

### The record
- A fighter's version goes up by one with each change note, and in no other way.
- No fighter, change or report is ever erased. A note's wording can be corrected, and a report can be withdrawn.
- Nobody can post, report or take a bout for someone else's account.
- Nobody can report on a version that doesn't exist yet, or take a bout at one.
- A bout that's taken keeps its versions until the tester puts it back, or checks in on that pairing.

### Playtests
- A playtest has a bout for every fighter who was recently changed when it started, and no pairing twice. Its bouts, their versions and who is left out never change afterward.
- A playtest has no bout with a fighter whom it names as left out.
- Leaving a fighter out changes no square of the board, no choice of the session list, and no other playtest.
- A bout never counts as played without an unwithdrawn report on exactly its versions.
- Only one playtest is open at a time. One that has ended can't be reopened or joined, and none is ever erased.
- Nobody can join or leave a sheet for someone else's account.

## Other rules
- The team is trusted. People may share a name, and anyone can change their own at any time. No screen says which account made a report.
- Reports have no quota, and a pairing's screen loads all of its own.
- No two fighters have the same name, whatever its capitals, its invisible characters or the length of its spaces. A name can't be all invisible.
- The roster's search goes by the name, the style, and the version and "Since then" as they're shown. It doesn't search "Last changed" or "Pairings".
- A mirror match is a pairing, on the grid's diagonal.
- A new fighter starts at v1. A fighter is recently changed from when they're added or changed until somebody reports on that version, however long that takes.
- A later "sound" doesn't clear a "broken". The pairing is broken until a fighter in it is changed, or the report is withdrawn.
- A change leaves a pairing that nobody has tried as "never tried". A broken one becomes outdated, and is marked as a fix to confirm.
- The session list puts neglect before shortness, with at most one bout for each changed fighter. A tester who is short of time can ask for the fewest bouts instead.
- A late report counts as the pairing's last play, even if it's on old versions and leaves the pairing outdated.
- A pairing that was never tried counts as neglected longest. The rest go by when their newest report was saved, whatever its versions. A tie goes to the pairing with more changed fighters, and then to one that isn't a mirror match.
- "Fewest bouts" matches the changed fighters with each other, by neglect. An odd one out gets their most neglected pairing, so one changed fighter may play twice.
- A fix to confirm that's on the session list is marked there. Beside the list are all the other fixes, and the five most neglected of the other pairings that are outdated or never tried.
- A fix stays to be confirmed until someone reports on later versions. A report that has an earlier version of either fighter than the broken one doesn't count.
- A tab remembers each fighter's version from when it first showed the game, or was first signed in as someone on the team, as on the account screen. A fighter who is added later is remembered at v1. Saving a report on a later version makes that the remembered one.
- A version that the tester chose on the check-in form stays until they choose another, or that fighter leaves the form, even if the form would have offered the same one. Answering its question is choosing, and so is "Use those versions". Opening a list and leaving it as it was isn't.
- Until a version is chosen, a fighter who is named on the form, by a button or by the tester, is at the version of the tester's taken bout on that pairing.
- With no such bout, a fighter who had gone past their remembered version when the form opened has no version. The form asks which was played, and shows the notes since the remembered one. There's no time limit, and nothing is saved until the tester chooses. A mirror match is asked once.
- A fighter who isn't asked about, in a pairing that isn't taken but is left on the tester's own sheet, is at the sheet's version, whatever link was followed. If that's later than the remembered one, as on a form that was already open, the sheet is ignored, and the form warns of the newer version without asking.
- Any other fighter is at their remembered version, or at an older one that's in the link that was followed. A change that's posted after the form opened moves nothing, and isn't asked about.
- A form that's reloaded, or returned to by any number of steps back or forward, is the same form, with the same questions and choices, and it offers the same versions. It has its own unsaved verdict and notes, even if other fighters are named on it, and none once they're saved.
- Each press of Check in opens a new form, with no verdict or notes, even if one for that pairing was left unsaved.
- A tester can choose another version when they check in, and is warned if the latest is less than an hour old. A mirror match has one version for both sides.
- A withdrawn report stays in the history, counts for nothing, and can't be restored.
- A change can't be taken back. Rewording its note, or editing a fighter's name or style, outdates nothing.
- Several people can take the same bout. The others see who has for 12 hours, or until either fighter is changed. A playtest's bout keeps its versions, so there a change doesn't hide who took it at those.
- A retired fighter is off the grid and the session list, and can be brought back. Their own screen lists their pairings with every fighter, themself and other retired ones included, in the board's order, so a tester who was playing them can still check in. An active fighter's screen lists only active ones, and so does each list on the form, apart from the fighter who is in that corner.
- Escape or Cancel closes a form's dialog, and drops what was typed. A click outside it does nothing.
- The search on the People screen also finds "Invited" and "Disabled".
- Turning a newcomer away disables their account.

### Playtests
- A playtest has 1 to 12 sheets, and 1 to 30 bouts a sheet. Start chooses the bouts as things then stand, even if the preview was behind.
- The "Most neglected" list comes first or, if that doesn't fit, "Fewest bouts". Then come the other fixes to confirm, and then the other outdated and never tried pairings, each by neglect. Who has taken a bout makes no difference.
- Start is refused if neither list fits, and says how many bouts are needed. It's also refused if there's nothing to play, and says so if that's because of who is left out.
- "Leave out" lists the active fighters in the board's order. A new planning form has nobody ticked, and one that's reloaded keeps its ticks.
- Bouts, including fixes to confirm, are chosen as if the pairings with a left-out fighter weren't on the grid. Anyone can still take those, and check in.
- Start ignores a ticked fighter who is retired by then. It's refused for one who doesn't exist.
- A recently changed fighter can't be left out, which includes a new one whom nobody has played. The preview names them and Start is refused, until anyone has reported on their latest version.
- A playtest, open or past, says "Left out: Aiko and Ilya", with their present names in the board's order, even if they've since been retired. With nobody left out, there's no such line.
- Bouts are dealt to the sheets like cards, and empty sheets are dropped.
- A person is on one sheet at most, which they see first. Several can share one, and joining takes no bout. A person stays on it until they move or leave, even if they're no longer on the team.
- A bout is played once anyone has reported on exactly its versions. It's broken if any such report says so, and otherwise sound.
- One that isn't played is not needed while a fighter in it is retired, or the pairing has a report on later versions, with neither fighter earlier. Nothing replaces it. Any other is left.
- Progress reads "2 of 5 played, 1 broken, 1 not needed". The total leaves out those not needed, and the last two parts are omitted at zero. The board shows it for the open playtest.
- A bout that's left shows each fighter's notes, up to its version, that are newer than any version of theirs played in that pairing. It has the newest three for each fighter, and links to their screen for the rest. A v1 note is neither shown nor counted there, even if it's been reworded.
- A bout that's left has Take and Check in, which returns to the playtest. Someone who has taken that pairing, at any versions, has Put back in place of Take.
- While a playtest is open, a fighter who was changed after Start is marked, as in "Mara now v3".
- A bout on the session list, or beside it, names its sheet if it's left in the open playtest at the same versions.
- A playtest can be ended with bouts left. Its bouts are then sound, broken or not played, and all are in the total. Only reports that were saved before the end count, and one that's withdrawn later stops counting. Its sheets keep who was on them, and show those people's present names.
- Past playtests are listed newest first, with when each started and ended.
- Join, Leave and End are for the playtest that was on the screen, and are refused if that has ended, even if another is open.
