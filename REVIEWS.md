# Reviews

## 2027-01-09, at 32103d9

One bug, which is about speed. No wrong return, data loss, verdict or trim was found.

**Tried,** on the built page in Chromium:

- 350 random registers with suppliers, marks, circles, ties, zero and unknown times, and rehearsals on
  one day. All 2,065 cards agreed with a separate model on standing, return, trim, late chains, weak
  backups and "Not counted".
- Odd times, dates, time zones and names, and formulas in the CSV. Files that were cut short, doubled,
  in UTF-16 or had a repeated id.
- Saving twice, two tabs, an older version in another tab, replacing a register and getting it back,
  full and damaged storage, and a killed browser.
- Registers of 300 to 1,500 systems, with and without a circle and limits on data loss.

### Bug: with a large circle and limits on data loss, the Promises screen freezes for up to minutes

**Input.** Systems 0 to N − 1 each take 30 min, and have the form's default backup, "Not known yet".
System n requires those of n − 1 − n % 13, n − 7, n − 20 and n / 2 that are from 0 to n − 1. By
mistake, System 0 requires System N − 1. Each odd system is promised to Ward in 4 h, **losing at most
1 h**. Open Promises. (It's app.tests' tangled hospital, but for the backups and the limit.)

**Right answer.** The screen opens in a second or two, as it does without the limit. The ticket in
ec14444 says that "a large circle mustn't make the screen slow again", and a planner who hasn't yet
asked about backups has just such a register.

**What it did.**

| Systems | Circle | No limit on loss | Limit of 1 h |
|-|-|-|-|
| 300 | no | 2.3 s | 8.6 s |
| 300 | yes | 0.5 s | 28 s |
| 600 | yes | 1.3 s | 3 min 45 s |

It's the first screen, so a reload waits as long (28 s for 300). With 300 systems and the circle, the
first card is over 10,000 pixels tall, and the cards hold 371,021 links to or through weak backups.
Daily backups are as slow as unknown ones. A shallow hospital (n / 2, n / 3 and n × 7 % 11) suffers
less: with the limit, 1,500 systems take 8.5 s, or 17 s with the circle.

### For the owner to decide

1. **Undo during a what-if takes back a recorded change, and doesn't say so.** In the example, record
   a 2 h rehearsal of Bedside monitors, drag Staff sign-in's slider, and press Undo or Ctrl+Z. The
   slider goes back, so it looks as if that was what was undone. But the rehearsal has gone too, and
   Intensive care's broken promise is kept again. Redo restores it, until the next change or a reload.
   Should Undo only end the what-if?
2. **A killed browser loses recent saves,** as README.md says. A rehearsal that was saved a second
   before the kill was gone afterwards, with no notice.
3. **The CSV doesn't warn of a future rehearsal,** as was settled. With one of 1 h dated 2062 and a
   real one of 10 h, a 4 h promise is exported as "Kept". Whoever is sent the file can't tell.
4. **The map marks only the slowest chain of a late promise,** as its key says, though README.md says
   "the late chains". In the supplier ticket's case 3, the card lists Records → Viewer as too slow, and
   the map draws it as "Any other dependency".
5. **Names that look the same can both be added.** "Core network" is accepted again with two spaces,
   or with a no-break space, as pasted text may have. The Systems table shows the three alike, so the
   wrong one could be required.
6. **README.md's open question stands.** Records, restored by its supplier in 4 h on a 5 h network,
   is back in 5 h. The cards, the timeline, the sliders and the CSV all agree on that.

README.md warns that an older version in another tab clears the suppliers' boxes. With a build of
870c0a1 it didn't: that tab said that it couldn't save, and the register was unharmed.

## 2027-01-09, a second review, at 945e984

Two bugs, both on paper. No wrong figure or lost data was found. The code is as the first review saw it.

**Tried,** on the built page in Chromium 156, where the first review didn't look:

- Printing each of the five screens to PDF, a ring of 14 in dark mode, high contrast, and a phone with
  60 departments overdue.
- About 390 random steps through the forms, with Undo and Redo. Each system's form stored what was
  typed, and the screens that were compared, in that tab and in others, matched a fresh load. The
  timeline's returns, stages and overdue departments, and the map's arrows, agreed with a separate model.
- The pickers by keyboard and mouse, Ctrl+Z in a dialog or a text field, Back with a form open, a
  two-digit year, odd addresses, and a copy with a byte-order mark and ids such as `R&D` and `__proto__`.
- The speed of every screen, the sliders and saving, with 120 to 1,000 systems and no loss limit.
  The slowest was Promises, at 5.6 s for 600 tangled systems of which half are untimed.

### Bug 1: a map that's taller than a sheet prints with its arrows on the wrong systems

**Input.** Sign-in takes 5 h. App 1 to App 20 each take 10 min and require Sign-in. Ward is promised
App 1 in 2 h, and the others in 8 h. Open Map, and print it on A4.

**Right answer.** As on the screen, an arrow runs from Sign-in to each app, and the red one of the late
chain ends at App 1. README.md says that the map "draws what rests on what", and the ticket in ec14444
that "paper is what survives a disaster".

**What it did.** The first sheet has an empty frame. The second has App 1 to App 8 with no arrows, as if
they required nothing. On the third, the arrows start from a blank spot well below Sign-in, some end
between boxes, and **the red one ends at App 9, whose promise is kept.** The boxes cover part of the key.
It's as wrong with 15 apps, and on Letter paper with five columns and 30 or 120 apps. The made-up
hospital fits on one sheet, and prints properly.

### Bug 2: the printed Systems table has no column headings

**Input.** In the made-up hospital, open Systems and print it.

**Right answer.** Each column has its heading, as on the screen. Three of them hold times, and only the
headings tell "Own restore", "Earliest return" and "Data it could lose" apart.

**What it did.** The heading row is blank on every sheet. Blood bank reads "Lab results, 30 min,
Estimated, 3 h 50 min, 4 h, Kept", with nothing to say which time is its return, or that the 4 h is
lost data.

### For the owner to decide

1. **Typing a requirement's exact name and pressing Enter can pick another system.** With DNS (5 h) and
   Backup DNS (5 min), type "DNS" under Requires and press Enter. It picks Backup DNS, which is listed
   first, and a second Enter saves. A 10 min app that's promised in 1 h is then "Kept", though with DNS
   it's back in 5 h 10 min. The form does show what it picked. Should an exact match come first?
2. **Sorting by the worst data loss hides the very worst.** With 64 systems, of which one isn't backed
   up, sort Systems by "Data it could lose", largest first. The top row says 24 h. "Everything" isn't on
   the first page in either order, since whatever has no figure goes last.
3. **In high contrast, the timeline has no bars and no marks for promises.** With forced colours
   emulated, they and their key are invisible, and back, restoring and waiting have the same dot.
4. **On a phone, a large map opens blank.** With 60 apps on four shared systems, in a window of 390 by
   800, no box is in sight until it's moved.
5. **A printout has only what the screen is showing.** With "Kept" pressed, Promises prints just the kept
   cards under "4 of 9 promises are broken", and doesn't say that it's filtered. Systems prints one
   page of its table, though it does say "1–25 of 124".
6. **The address /index.html shows only "There's nothing at this address."** That matters on a host
   that serves files only by their names, since README.md says that any static host will do.
