# Reviews

## 2027-01-09, after "Leave a fighter out of a playtest"
Two bugs, both on the check-in form. Each was seen in Chromium, against the built server, with real clicks and keys. The fighters are Aiko, Bruno, Ilya and Mara.

### 1. A version that the tester chose is dropped, and the report goes to one that they didn't play
**Input.** Tom takes Aiko v1 vs Mara v2, and a designer posts Mara v3. Tom has also played Bruno against Mara v2. He loads the board, presses Check in, names Mara first, and chooses v2. In "Second fighter" he presses the down arrow twice, which passes Aiko and stops at Bruno. He saves it as sound.

**Right answer.** The report is on Bruno v1 vs Mara v2, and the pairing is outdated. He chose v2, and Mara never left the form. NOTES.md says that a tester can choose another version, that "An answer lasts while its fighter is on the form", and that a pairing is never fresh unless somebody has played it as it is now. With no bout taken, the same keys do keep v2.

**What happened.** At Bruno, Mara went back to v3, and nothing said that his choice had been dropped. The only notice was the usual one, that v3 is under an hour old. The report was saved as Bruno v1 vs Mara v3, so **the pairing is fresh though nobody has played it.**

It also happens with no bout taken, if Aiko vs Mara is left on Tom's own sheet at the version that he chose. If the form had asked which version he played, and he picks such an opponent and then another, his answer is dropped and he's asked again.

### 2. A retired fighter's mirror match can't be checked in
**Input.** Tom plays Ilya's mirror match, which was never tried, without pressing Take. Ilya is retired before Tom opens the form.

**Right answer.** He can report it. NOTES.md says "A tester who was already playing them can still check in."

**What happened.** No screen leads to that pairing. Ilya's own screen lists his other pairings but no mirror match, and the blank form doesn't offer him. A form that has him in one corner doesn't offer him in the other.

### For the owner to decide
README.md or NOTES.md names each of these, and each was tried.
- **A reload can put a report on a version that wasn't played.** Tom's session list shows Mara v2, v3 is posted, and two hours later he reloads and checks in. The form starts at v3 and doesn't ask, and the pairing becomes fresh. A phone may reload by itself. Only Take, or a bout that's left on his own sheet, protects him.
- **A sheet protects only the first of its testers to report.** Tom's sheet has Aiko v1 vs Mara v2, v3 is posted, and his partner reports it as broken. The bout loses its Check in button. In a new tab, Tom follows its title and checks in as sound. That's saved for v3, and the fix counts as confirmed.
- **A sheet overrides the versions on the screen.** With that bout still left, Tom presses Check in on the pairing's own screen, which shows Mara v3. The form starts at v2, with a warning. If he misses it, his "broken" on v3 leaves the pairing outdated.
- **A recently changed fighter can't be left out of a playtest,** though the ticket lists every active one. This is the open question in NOTES.md.
- **A tester can take a designer's name,** and their reports then read as the designer's.

### What else was tried
- **The server.** A stranger's calls, a repeated call, eight Starts at once, and `kill -9` amid six writers, which lost nothing that had been acknowledged. Bad ids, versions and cursors, and paging through 2,300 entries of activity.
- **The page.** 240 random walks of the check-in form, with posts, reloads and Back, in which the saved report always matched the form. Lost replies to Start and Post, a double click on Take, bad addresses, a roster that changes under an open form, and the playtest screens at a phone's width.
- **Odd names.** About 30 of them. A blank Braille character (U+2800) passes as a name, and Émile sorts after Zed.
- **Size.** The board took about 5 seconds to draw with 90 fighters, and 11 with 150. With 150, the roster, the session list and a full playtest took about a second or less.

A scene can show a fault that a person doesn't get. If `tab.type` sets a select, the page is reloaded, and `tab.type` sets it back, a second reload restores the earlier choice. That didn't happen with a real key or mouse, or in a scene that clicks the select first.
