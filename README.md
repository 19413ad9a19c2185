# Recovery Promise Register

This page is for a hospital's recovery planner. It compares each promised recovery time with what the
supporting systems really allow, and shows which chain of restores is to blame and how much must be
trimmed. It has no server, and keeps the register in the browser. It's written in Stet, whose pages
are experimental, and it has been tried only in Chromium.

## Find a broken promise

Run this in the project's folder, and open http://127.0.0.1:8080.

    stet run --watch

The first visit shows a made-up hospital. These steps replace it with a small one of your own.

1. Press "start your own register", and then "Add a system". Name it `Sign-in`, give `5 hours` as its
   estimated restore time, and press Save.
2. Open Systems, and press "Add a system". Name it `Pharmacy software`, pick Sign-in under "Requires",
   give `20 min` as its estimated restore time, and press Save.
3. Open Promises, and press "Add a promise". Type `Pharmacy` as the department, choose Pharmacy
   software as the system, type `2 h` under "Back within", and press Save.

The page now says "1 of 1 promise is broken". The promise's card has these figures and this chain.

    Promised back in    Earliest return    Must be trimmed
    2 h                 5 h 20 min         3 h 20 min

    Sign-in 5 h estimate → Pharmacy software 20 min estimate

Drag Sign-in's slider down to 1 h 40 min, and the page says "Every promise is kept". That's a
*what-if*, which changes nothing in the register. Press "Back to the record" to end it.

There are five screens.

- **Promises** lists every promise, with the broken ones first, and the gaps in the plan.
- **Timeline** draws the whole recovery, with a clock to drag or play. It counts the departments that
  are overdue, and pressing the count lists them.
- **Map** draws what rests on what. It picks out the slowest chain of each late promise, the circular
  dependencies, and the requirements that are running only.
- **Systems** is where you record requirements, estimates, backups and rehearsals.
- **Departments** shows who is counting on what.

The File menu saves and opens copies, and exports the promises as CSV. Save a copy somewhere that
would survive the disaster.

## What's proved and what's only tested

A system's *return* is the time from the disaster until it's back. It *relies on* itself and on all
that it requires, however indirectly. A *circle* is a set of systems that wait for each other. A *mark*
says that a requirement is "running only", so the system keeps no data there. A backup *counts* for a
system if it's the system's own, or if some chain down to it has no mark.

### Proved for every register

**Times**

- A system is never back before anything that it relies on.
- A restore starts when the system's last requirement is back, and the system is back when it ends.
  A supplier's restore starts at the disaster instead, and the system is back when that ends or when
  its last requirement is back, whichever is later.
- The latest rehearsal overrides the estimate and every other rehearsal.
- A system that's in a circle, or waits on one, is blocked and gets no time. Any other return is
  unknown just when the system's own restore time or a requirement's return is. Working out the times
  always ends.
- Data loss is the longest interval among the backups that count. It's everything if one of those is
  missing, and otherwise unknown if one is unknown.
- Marks change no return, nor who is overdue or which requirements are circular. A supplier changes no
  data loss, nor which backups are weak or are found for "Not counted".
- The timeline lists each system once, and never above one that it requires, unless it's blocked. Only
  a supplier starts work before a system's requirements are back, and no system counts as waiting after
  that. If the return is known, a supplier counts as restoring from the disaster until it's done.
- A promise is overdue from when it's due, for as long as its system is certain to be down. The
  timeline's scale reaches every known return, and the end of the known steps of every unknown one.

**Promises**

- Every promise is judged once, with the broken ones first, and then by when they're due.
- A promise is kept just when its system is known to be back in time, and every backup that counts is
  known to meet any limit on data loss. To meet either to the minute is enough.
- A promise is broken just when its system is blocked, or its return or its loss is known to be too
  much.
- What must be trimmed, or is to spare, is exactly the gap between the figure and the promise. If the
  figure is unknown but its known parts are too much, the trim is "at least" their overrun.

**What's to blame**

- The slowest chain is a real one, down to a system that requires nothing or has a supplier. Its known
  restores add up to the system's time, with a supplier's counted only if the chain begins there. No
  chain takes longer, and only a blocked system has none.
- Each chain that's found for "Too slow as well" is real and late. Its trim is its overrun, and is
  "at least" that just when one of its steps has no restore time.
- Every circular requirement is named in a circle, and no other is. A system relies on one of those
  circles just when it's blocked.
- An unknown return names just the untimed systems that it relies on, and there's always at least one.
- The *weak* backups are just those that count and can't be shown to meet the limit. Sorting them puts
  the worst first, and adds and loses none. "Not counted" has just those that would be weak but for the
  marks, so it never has the system's own. The backup that a system's page blames is one that counts.
- The way that's found to a circle or a backup is a real chain, and the search that's used for a backup
  never crosses a mark.

**The register**

- Nothing in it refers to something that isn't there. No two systems share a name, nor do two
  departments, and a department has at most one promise about a system.
- A requirement that's given twice is kept once, at its first mention. A mark is only ever on a
  requirement, and goes when that does.
- A change stores what it was given and leaves the rest alone, except that a removal takes along what
  referred to it. Editing a system keeps its rehearsals. A change is refused only for a repeat or for
  naming something that isn't there, and it then changes nothing.
- Saving a form stores its entry, removes no system, department, promise or rehearsal, and overwrites
  nothing that has changed since the form opened. The form of marks isn't saved if its systems or their
  marks have changed, and a rehearsal isn't saved if the supplier's box has.
- A what-if changes nothing but the restore times of its systems.
- The warning of future dates finds just the systems with a rehearsal after tomorrow.
- A saved copy opens as the same register, whatever the date, unless an id has been emptied by hand.
  That its indentation makes no difference is only tested.
- The page waits for a yes before it removes a system, a department, a promise or a rehearsal. It does
  so before it replaces the register too, unless it finds that the register is empty or the example.
  Undo and Redo don't ask. This proof rests on Stet's experimental model of a page, and doesn't say
  that the question named the right thing.

The proofs don't rule out a panic or a slow screen, or a hang in anything but working out the times.

### Checked as the page runs

Whatever is read from a file or from the browser has its names, times and references checked. A
register that has been mended is checked for repeats each time that it's read.

### Only tested

Apart from that yes, the proofs cover the rules' functions and not the page around them. Reading what's
typed, keeping the register in the browser, Undo, giving those functions the right register, and wording
and drawing their answers are only tested. So are which names count as the same, that a good form is
accepted, that saving a form makes no other change, and all that "The other rules" adds below.

- Slow models check, on generated hospitals with suppliers and without, that the other late chains are
  the slowest and none is missed, that the sliders are ranked rightly, and that the cards and the CSV
  have the right figures and lists. Generated hospitals also check that the way to a circle or a backup
  is found and is the shortest, that no system is named in two circles, and that marks change no chain.
- Page tests read back the figures, lists and drawings. They cover the forms, the keyboard, two tabs at
  once, damaged or full storage, older registers, narrow screens, random use and 300 systems. Undo is
  compared with a model, on generated mixes of changes and what-ifs.
- Scripts print the map, the Systems table and the timeline from Chromium, and read the PDFs back.
  Another checks that with limits on data loss, Promises opens within 2 s for 300 systems, and within
  5 s for 600 with a circle. A slower machine passes if the limits at most double its time.

## The other rules

### Recording

- A time is typed with its unit, as in `45 min`, `1.5 h` or `1 d 6 h`, and can be up to a year.
- Names that differ only in case are the same. Under "Requires", an offered system whose whole name has
  been typed is listed first, so Enter picks it.
- An estimate, a rehearsal or a what-if is counted from when all that the system requires is up. If the
  box "Restored by a supplier" is ticked, it's counted from the disaster, and the forms say which.
  Ticking or clearing the box alters no recorded time.
- A supplier's system still waits for all that it requires. If it can run without one of those, take
  that requirement off. It's labelled "supplier" in the Systems table, on its page and in the slowest
  chain, but not in the CSV.
- A system's form has a box to mark each requirement. Under "Required by", its page has one form of
  marks for all that directly require it, which is one change for Undo. A requirement that's taken off
  loses its mark, even if it's picked again before the form is saved.
- A system has no supplier and no marks until they're recorded. Record such things as the network as
  keeping no data, since an unknown backup makes the data loss unknown.
- The latest rehearsal is the latest by date, or of two on one day, the one that was recorded second.
  The form refuses a future date, but a copy opens whatever its dates, since the computer's may be wrong.
- While a rehearsal is dated after tomorrow, every screen warns of it, gives the computer's date, and
  links to the first five systems concerned. The rehearsal is labelled on its system's page, and still
  counts. The page reads the date each second. The CSV has no such warning.

### What's shown

- Trimming the slowest chain may not be enough, so a card also has the next three that overrun.
- A chain that gets its time from a supplier begins at that system, even if a requirement is back in the
  same minute. One that gets its time from a requirement runs on through the system, whose step adds
  nothing and says so. Each can be too slow by itself, and the supplier's restore gets a slider only if
  a late chain begins with it.
- A circle can be recorded. Its first 12 requirements are shown, and a button shows the rest.
- If a limit on data loss isn't known to be met, the card lists the weak backups, each with its shortest
  unmarked chain. Those that aren't backed up come first, then the longest intervals, and then the
  unknown ones. Of two that are alike, the nearer comes first. The card shows 12, and a button shows the
  rest. The CSV names them all, with the nearest first.
- If a promise limits data loss, its card and the CSV have the whole of "Not counted" in alphabetical
  order, whatever the promise's standing. Marks make no difference to "Gaps in the plan".
- On the timeline, a supplier's bar begins at 0. If it ends before a requirement is back, a dashed
  outline runs on from it, and the system counts as waiting. The scale stretches to a promise that's due
  up to half as late again as the last return or known step. One that's past its end is marked as off
  the scale, even if its system is blocked.
- A what-if is marked on every screen, and is never saved or exported. Any change to the register
  ends it.

### Undo and other tabs

- Undo takes back the last 200 changes, until the page is reloaded or another tab changes the register.
- While a what-if is on, Undo only ends it, and leaves the register and what can be undone or redone
  alone. Redo ends a what-if too, and redoes its change as usual.
- A form isn't saved if another tab has changed what it would overwrite or what its answer depends on,
  and it keeps what was typed. Any other change stays, and doesn't stop it. So the form of marks just
  shows a system's new name.
- A removal asks just once, whatever another tab does meanwhile. A promise that's added while the
  question is open goes too, and Undo restores it.

### Files and older versions

- A register that an older version saved still opens. A repeated requirement, or a mark on something
  that the system doesn't require, is dropped with no notice.
- A file with a repeated name or promise is refused, even if an older version saved it, and the repeat
  is named. If the browser holds such a register, it's mended as it's read, and a notice says so until
  the next change. A second "Payroll" becomes "Payroll (2)", or takes the next free number, and repeated
  promises become one with the strictest of their terms.
- A version from before the marks or the suppliers refuses a copy that this one saves. Reload any tab
  that still has one open, since a change there can drop the marks. When a tab from before the suppliers
  was tried, it said that it couldn't save, and the register was unharmed.

### On paper

- A card has the weak backups that it's showing, and says how many there are if some are left out.
  "Gaps in the plan" has every requirement of every circle.
- The map shrinks to fit one sheet of A4 or Letter with its key, however it's zoomed on the screen. Its
  names are at least 6 pt up to 25 boxes tall and 5 columns wide, and long ones are cut short. An arrow
  that passes through a column takes a quarter of a box's room, and a warning above the map takes some
  too. A larger map still has everything in its place, so turn the sheet sideways or zoom in on a PDF.
- The Systems table has its headings on every sheet, and a row isn't split unless it's taller than one.
  On the timeline, each bar is on the same sheet as its system's name.

## Known limits

- Sorting Systems by data loss puts "Everything" last in both orders.
- In high contrast, the timeline has no bars or marks.
- On a phone, a large map opens blank until it's moved.
- A filtered Promises screen prints without saying so, Systems prints one page of its table, and a
  printed timeline has its scale on the first sheet only.
- Names that differ by a doubled space are both accepted.
- If DNS is already chosen or is being edited, "DNS" and Enter pick Backup DNS.
- The address /index.html shows no register, so a host has to serve the page at /.
- The Systems table's filter and search call a what-if "Supposed".
- A browser that's killed may lose its last minute of saves.
- Promises opens in about a second for 300 tangled systems, and in 1 to 4 s for 600. Chains are drawn
  whole, so a single ring of 300 whose worst backups are together takes 7 s.

## Working on it

    stet test           # runs the tests, some of which need Chromium
    stet test --scripts # also runs those in test/, which print and time the built page
    stet prove          # proves the claims
    stet release        # writes the site to site/dist, to serve at the top of a static host

The code is in site/src. The rules and their claims are in rules/, which has no vars or views, and
reliance.stet there defines "relies on" and "counts" apart from the code. store.stet has the saved
register, Undo and the what-if. screens/ has a file for each screen, and they share parts/ and forms/.
A form hands the store an `Entry`. What's saved is `Records`, and a `Register` is made from that. The
folder saved/ records its layout, so run `stet accept` after changing one of its types.

Tests are filed beside what they test. They share the registers in hospital.tests, the planner's steps
in planner.tests, and the slow model in rules/sketch.tests.

The page uses Stet's look, data table, zoomable, undo, uploads, icons, dialogs, menus, popover,
comboboxes, toasts, tooltips and shortcuts. It leaves out tabs, since each screen has an address of its
own, tree_view, since dependencies are shared and can be circular, and sortable and panes, since nothing
is ordered or resized by hand. The timeline is a drawing and not a data table. The form of marks is a
plain list of checkboxes, since it has one order and no columns, and a system's form shares it.
