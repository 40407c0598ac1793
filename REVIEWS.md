# Reviews
Bugs 1 to 5 below have since been fixed, and the owner has settled the other points. NOTES.md and README.md say what holds today.

## 2027-01-09, after "Leave a fighter out of a playtest"
Two bugs, both on the check-in form. Each was seen in Chromium, against the built server, with real clicks and keys. The fighters are Aiko, Bruno, Ilya and Mara.

### 1. A version that the tester chose is dropped, and the report goes to one that they didn't play
**Input.** Tom takes Aiko v1 vs Mara v2, and a designer posts Mara v3. Tom has also played Bruno against Mara v2. He loads the board, presses Check in, names Mara first, and chooses v2. In "Second fighter" he presses the down arrow twice, which passes Aiko and stops at Bruno. He saves it as sound.

**Right answer.** The report is on Bruno v1 vs Mara v2, and the pairing is outdated. He chose v2, and Mara never left the form. NOTES.md says that a tester can choose another version, that "An answer lasts while its fighter is on the form", and that a pairing is never fresh unless somebody has played it as it is now. With no bout taken, the same keys do keep v2.

**What happened.** At Bruno, Mara went back to v3, and nothing said that his choice had been dropped. The only notice was the usual one, that v3 is under an hour old. The report was saved as Bruno v1 vs Mara v3, so **the pairing is fresh though nobody has played it.**

It also happens with no bout taken, if Aiko vs Mara is left on Tom's own sheet at the version that he chose. If the form had asked which version he played, and he picks such an opponent and then another, his answer is dropped and he's asked again.

### 2. A retired fighter's mirror match can't be checked in
**Input.** Tom plays Ilya's mirror match, which was never tried, without pressing Take. Ilya is retired before Tom opens the form.

**Right answer.** He can report it. NOTES.md says "A tester who was already playing them can still check in."

**What happened.** No screen leads to that pairing. Ilya's own screen lists his other pairings but no mirror match, and the blank form doesn't offer him. A form that has him in one corner doesn't offer him in the other.

### For the owner to decide
README.md or NOTES.md names each of these, and each was tried.
- **A reload can put a report on a version that wasn't played.** Tom's session list shows Mara v2, v3 is posted, and two hours later he reloads and checks in. The form starts at v3 and doesn't ask, and the pairing becomes fresh. A phone may reload by itself. Only Take, or a bout that's left on his own sheet, protects him.
- **A sheet protects only the first of its testers to report.** Tom's sheet has Aiko v1 vs Mara v2, v3 is posted, and his partner reports it as broken. The bout loses its Check in button. In a new tab, Tom follows its title and checks in as sound. That's saved for v3, and the fix counts as confirmed.
- **A sheet overrides the versions on the screen.** With that bout still left, Tom presses Check in on the pairing's own screen, which shows Mara v3. The form starts at v2, with a warning. If he misses it, his "broken" on v3 leaves the pairing outdated.
- **A recently changed fighter can't be left out of a playtest,** though the ticket lists every active one. This is the open question in NOTES.md.
- **A tester can take a designer's name,** and their reports then read as the designer's.

### What else was tried
- **The server.** A stranger's calls, a repeated call, eight Starts at once, and `kill -9` amid six writers, which lost nothing that had been acknowledged. Bad ids, versions and cursors, and paging through 2,300 entries of activity.
- **The page.** 240 random walks of the check-in form, with posts, reloads and Back, in which the saved report always matched the form. Lost replies to Start and Post, a double click on Take, bad addresses, a roster that changes under an open form, and the playtest screens at a phone's width.
- **Odd names.** About 30 of them. A blank Braille character (U+2800) passes as a name, and Émile sorts after Zed.
- **Size.** The board took about 5 seconds to draw with 90 fighters, and 11 with 150. With 150, the roster, the session list and a full playtest took about a second or less.

A scene can show a fault that a person doesn't get. If `tab.type` sets a select, the page is reloaded, and `tab.type` sets it back, a second reload restores the earlier choice. That didn't happen with a real key or mouse, or in a scene that clicks the select first.

## 2027-01-09, a second look at the same code
Three more bugs, of which only the first is serious. Each was seen in Chromium, against the built server, with the same four fighters. The two above are still open.

### 3. After a reload or Back, a version that the tester chose is dropped
**Input.** Mara is at v3, and Aiko v1 vs Mara v3 is left on Tom's own sheet. He played that pairing on the old build. He presses the board's Check in, names Mara first, and chooses v2. He reloads the form, or opens Playtest and presses Back, and it still shows v2. He names Aiko, and saves it as sound.

**Right answer.** The report is on Aiko v1 vs Mara v2, the pairing is outdated, and the bout is still left. That's what the same steps give with no reload. NOTES.md says that a form that's reloaded, or returned to by Back, is the same form, and that an answer lasts while its fighter is on it.

**What happened.** When he named Aiko, Mara went to v3, and the only notice was the usual one, that v3 is under an hour old. The report was saved for v3. So **the pairing is fresh, the sheet's bout is played, and Mara is no longer recently changed, though nobody has played v3.**

It also happens with no playtest, if he has taken Aiko v1 vs Mara v3. This isn't the input of bug 1: he names just one opponent, and the bout is at a version that he didn't choose.

### 4. Going back to an earlier check-in form brings another pairing's verdict and notes
**Input.** On the session list, Tom checks in Aiko vs Mara as sound, and saves. He presses Check in on Bruno vs Ilya, chooses Broken, and types "leg lock". He then goes back two steps at once, as the Back button's menu does.

**Right answer.** The form for Aiko vs Mara has nothing from the other form, as when he goes back a step at a time. NOTES.md says that a form that's returned to by Back is the same form, with the same answers.

**What happened.** It showed Aiko vs Mara with Broken chosen and "leg lock", ready to save, with no notice.

If the first form wasn't saved, the two are mixed. With Broken and "knee loops" on the first, and Sound and "all fine" on the second, Save made a report that Aiko vs Mara is broken, with the note "all fine". A notice quoted "knee loops". Two quick Backs do the same with 400 ms of network delay, and going Forward again found the second form's verdict and notes gone.

### 5. The roster's search misses what its rows say, and matches what they don't
**Input.** Ilya is retired, and Mara is at v2 and hasn't been played. A fifth fighter is called Jan, and all were added in January. On the Fighters screen, search for "Retired", "Not played", "v2" and "Jan".

**Right answer.** The rows that show those words, which for "Jan" is one.

**What happened.** The first three gave "No results". "Jan" listed every fighter, though each row's "Last changed" read "now".

### For the owner to decide
README.md or NOTES.md touches on each of these, and each was tried.
- **A past playtest's sheets show people's present names.** NOTES.md says that they "keep the names that they had". Tom renamed himself Dee after the end, and the sheet then said Dee. If that only means who was on a sheet, the rule needs other words.
- **In a browser that refuses storage, reloading the form can move a report to a new version.** Tom has named only Aiko when Mara v3 is posted. He reloads and names Mara, who is at v3 with no question.
- **A session that ends can reload the page.** If Tom hasn't clicked in the tab since it loaded, it reloads by itself, and once he has signed in, the form offers the latest version without asking. A tab that he had used did ask. Every session ends 30 days after its sign-in.
- **A bookmark of the blank form counts as a reload, and doesn't ask.** Opened in a tab that was loaded before Mara's change, it starts her at the old version, with a warning. If Tom misses that, his "broken" on the new one leaves the pairing outdated.

### What else was tried
- **The rules.** A new model, written from NOTES.md, agreed with the server after each of 4,200 random steps, with 214 playtests. It checked the grid, both session lists, the fixes, the dealing and each bout's outcome. In 40 races of End against check-ins, each report was on the right side of the end.
- **Accounts.** Joining by code, inviting an address that's in use, an invitee who tries to join or is disabled, and two leads demoting each other at once, 60 times. A session that ends or a role that's lost under an open form, and a change of password. The HTML that the server draws gave a visitor and a waiting person no fighter's name.
- **Saved data.** Upgrades from the releases before playtests and before "Leave out", with tabs left open. A data folder that's reached through a link works, a second server waits for the first, and a journal that's cut short is refused. Backups weren't tried.
- **The page.** Abandoned forms, a 40-second outage during Save, a form that's used before its script has come, and ticks on a slow or dead network. Two people editing one fighter, a renaming or a retirement under the "New change" dialog, and another time zone. At 360 px, only a name of 30 Ws made a screen too wide.
- **Size.** With 40 fighters, 1,000 changes and 100,000 reports, the board, the session list and a full playtest each came from the server in under 0.1 s. Check-ins took 0.03 s at most with 15 tabs following. The screen of a pairing with 5,000 reports took about 4 s to draw.
