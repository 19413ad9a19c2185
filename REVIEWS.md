# Reviews

## 2027-01-09, at 32103d9

One bug, which is about speed. No wrong return, data loss, verdict or trim was found.

**Tried,** on the built page in Chromium:

- 350 random registers with suppliers, marks, circles, ties, zero and unknown times, and rehearsals on
  one day. All 2,065 cards agreed with a separate model on standing, return, trim, late chains, weak
  backups and "Not counted".
- Odd times, dates, time zones and names, and formulas in the CSV. Files that were cut short, doubled,
  in UTF-16 or had a repeated id.
- Saving twice, two tabs, an older version in another tab, replacing a register and getting it back,
  full and damaged storage, and a killed browser.
- Registers of 300 to 1,500 systems, with and without a circle and limits on data loss.

### Bug: with a large circle and limits on data loss, the Promises screen freezes for up to minutes

**Input.** Systems 0 to N − 1 each take 30 min, and have the form's default backup, "Not known yet".
System n requires those of n − 1 − n % 13, n − 7, n − 20 and n / 2 that are from 0 to n − 1. By
mistake, System 0 requires System N − 1. Each odd system is promised to Ward in 4 h, **losing at most
1 h**. Open Promises. (It's app.tests' tangled hospital, but for the backups and the limit.)

**Right answer.** The screen opens in a second or two, as it does without the limit. The ticket in
ec14444 says that "a large circle mustn't make the screen slow again", and a planner who hasn't yet
asked about backups has just such a register.

**What it did.**

| Systems | Circle | No limit on loss | Limit of 1 h |
|-|-|-|-|
| 300 | no | 2.3 s | 8.6 s |
| 300 | yes | 0.5 s | 28 s |
| 600 | yes | 1.3 s | 3 min 45 s |

It's the first screen, so a reload waits as long (28 s for 300). With 300 systems and the circle, the
first card is over 10,000 pixels tall, and the cards hold 371,021 links to or through weak backups.
Daily backups are as slow as unknown ones. A shallow hospital (n / 2, n / 3 and n × 7 % 11) suffers
less: with the limit, 1,500 systems take 8.5 s, or 17 s with the circle.

### For the owner to decide

1. **Undo during a what-if takes back a recorded change, and doesn't say so.** In the example, record
   a 2 h rehearsal of Bedside monitors, drag Staff sign-in's slider, and press Undo or Ctrl+Z. The
   slider goes back, so it looks as if that was what was undone. But the rehearsal has gone too, and
   Intensive care's broken promise is kept again. Redo restores it, until the next change or a reload.
   Should Undo only end the what-if?
2. **A killed browser loses recent saves,** as README.md says. A rehearsal that was saved a second
   before the kill was gone afterwards, with no notice.
3. **The CSV doesn't warn of a future rehearsal,** as was settled. With one of 1 h dated 2062 and a
   real one of 10 h, a 4 h promise is exported as "Kept". Whoever is sent the file can't tell.
4. **The map marks only the slowest chain of a late promise,** as its key says, though README.md says
   "the late chains". In the supplier ticket's case 3, the card lists Records → Viewer as too slow, and
   the map draws it as "Any other dependency".
5. **Names that look the same can both be added.** "Core network" is accepted again with two spaces,
   or with a no-break space, as pasted text may have. The Systems table shows the three alike, so the
   wrong one could be required.
6. **README.md's open question stands.** Records, restored by its supplier in 4 h on a 5 h network,
   is back in 5 h. The cards, the timeline, the sliders and the CSV all agree on that.

README.md warns that an older version in another tab clears the suppliers' boxes. With a build of
870c0a1 it didn't: that tab said that it couldn't save, and the register was unharmed.
