# Recovery Promise Register

A page for a hospital's recovery planner. It compares each promised recovery time with what the
supporting systems really allow, and shows which chain is to blame and how much must be trimmed.
It has no server, and keeps the register in the browser. It's written in Stet, whose pages are
experimental, and has been tried only in Chromium.

    stet run --watch    # serves it at http://127.0.0.1:8080
    stet test           # runs the tests, some of which need Chromium
    stet test --scripts # also runs those in test/, which print and time the built page
    stet prove          # proves the claims
    stet release        # writes the site to site/dist, to serve at the top of any static host

## Using it

It opens on a made-up hospital. Change that, or start your own register.

- **Promises** lists them with the broken ones first. Drag a slider to try a faster restore. Such a
  what-if is marked on every screen, and is never saved or exported.
- **Timeline** draws the whole recovery, with a clock to drag or play. It counts the departments that
  are overdue, and pressing the count lists them all.
- **Map** draws what rests on what, and shows the late chains, the circles and what's running only.
- **Systems** is where you record requirements, estimates, backups and rehearsals. Under "Requires",
  an offered system whose whole name you've typed, in any case, is listed first, so Enter picks it.
- **Departments** shows who is counting on what.

Type a time with its unit, as in `45 min`, `1.5 h` or `1 d 6 h`, up to a year. The File menu saves
and opens copies, and exports the promises as CSV. Save a copy somewhere that would survive the
disaster. A browser that's killed may lose its last minute of saves.

Undo takes back the last 200 changes, until the page is reloaded or another tab changes the register.
While a what-if is on, Undo only ends it, as "Back to the record" does, and never changes the register
or what can be undone or redone. Redo ends a what-if too, and redoes its change as usual.

## Weak backups

If a promise's limit on data loss isn't known to be met, its card lists the backups to blame, each with
its chain. The worst come first: those that aren't backed up, then the longest intervals, then the
unknown ones. Of two that are alike, the nearer comes first.

With more than 12, the card shows the first 12, and a button shows the rest. A printout has those that
the card is showing, and says how many there are in all if some are left out. The CSV names them all,
with the nearest first, and "Not counted" is never cut short.

Promises opens in about a second for 300 tangled systems, and in 1 to 4 s for 600. Chains are drawn
whole, so very long ones are slower: a single ring of 300 whose worst backups are together takes 7 s.

## On paper

The map shrinks to fit one sheet of A4 or Letter, with its key, and is printed whole however it's
zoomed on the screen. Its names are at least 6 pt up to 25 boxes tall and 5 columns wide. An arrow
that passes through a column takes a quarter of a box's room there, and a warning above the map takes
some too. A larger map still has every box and arrow in its place, but is for zooming in on as a PDF.
Turn the sheet sideways for a wide one. A long name is cut short, as it is on the screen.

The Systems table has its headings on every sheet, and a row isn't split unless it's taller than one.
On the timeline, each bar is on the same sheet as its system's name.

## Running only

Mark a requirement as "running only" if the system needs that one to be up, but keeps no data there.
A system's form has a box for each of its requirements. Under "Required by", a system's page has one
form for all that directly require it, which is one change for Undo.

- The backups that count for a system are its own, and those of every system that it reaches by a
  chain of unmarked requirements. The worst of them sets its data loss, and only they are blamed,
  each by the shortest chain with no mark on it.
- Marks never change a return, a chain of restores, a circle, who is overdue or "Gaps in the plan".
- If a promise limits data loss, its card lists under "Not counted" each backup that the marks leave
  out and that can't be shown to meet the limit, whatever the promise's standing. So does the CSV.
  The Departments screen needs no such list.
- A requirement is unmarked until you mark it, and its mark goes when it does, even if it's picked
  again before the form is saved. A mark that a file or the browser has on something that the system
  doesn't require is dropped, with no notice.
- The form under "Required by" isn't saved if another tab has changed which systems it lists, or one
  of their marks. Any other change stays, and doesn't stop it. That includes a new name, which the
  open form then shows.
- Versions from before the marks refuse a copy that this one saves. One that's still open in another
  tab drops the marks if it changes the register, so reload such a tab.

## Restored by a supplier

Tick this box in a system's form if its supplier starts work at the disaster. Its estimate, its
rehearsals and a what-if are then all counted from the disaster, as the forms' hints say.

- It's back at that time, or when the last of its requirements is, if that's later. The two are never
  added. If a requirement's return is unknown or blocked, so is its own.
- It's never back before all that it requires. If Records is restored by its supplier in 4 h, and
  requires a network that takes 5 h, it's back in 5 h. If it can run without the network, take that
  requirement off.
- A chain that gets its time from a supplier begins at that system, even if a requirement is back at
  the same minute. A chain that gets its time from a requirement runs on through the system, whose
  step adds nothing and says so. Each can be too slow by itself, and the supplier's restore gets a
  slider only if a late chain begins with it.
- On the timeline its bar begins at 0. If the supplier finishes before a requirement is back, a dashed
  outline runs on from the bar, and the system counts as waiting.
- It's labelled "supplier" in the Systems table, on its page and in its step of the slowest chain.
  The CSV has no column for it.
- The box changes no recorded time, no data loss and no "Not counted" list. It's clear for a new
  system, and in a register from before there was one.
- A rehearsal's form isn't saved if another tab has ticked or cleared the box, since the time that was
  typed would then be counted from the wrong moment.
- Versions from before the box refuse a copy that this one saves. One that's still open in another
  tab clears every box if it changes the register, so reload such a tab.

## Where the brief was silent

- A backup that's unknown makes the data loss unknown, and with one that's missing, everything could
  be lost. Record such things as the network as keeping no data.
- An estimate or a rehearsal times a system's own restore, from when all that it requires is up,
  unless a supplier restores it.
- The latest rehearsal is the latest by date, or of two on one day, the one recorded second. The
  form refuses a future date, but a copy opens whatever its dates, since the computer's may be wrong.
- While the register has a rehearsal that's dated after tomorrow, every screen warns of it, gives the
  computer's date, and links to the first five systems concerned. It's marked on its system's page,
  and still counts. The page reads the date each second. The CSV needs no such warning, since
  the screen that exports it has one.
- A circle can be recorded. Its members and all that wait on them are "Blocked", and promises about
  them are broken. Its first 12 requirements are shown, and a button shows the rest. A printout of
  the Promises screen has them all under "Gaps in the plan".
- A promise that's met to the minute is kept. One that limits data loss too has to meet both.
- If the known steps of an unknown return are too slow by themselves, it stays "Unknown", and the
  promise is broken by "at least" their overrun.
- Trimming the slowest chain may not be enough, so the next three slowest that overrun are shown.
- On the timeline, a promise is overdue once it's due and its system is certain to be down. With an
  unknown return, that lasts until the known steps are over. The scale always reaches that far. A
  promise that's due long after all of those, even about a blocked system, is marked off the scale.
- No two systems or departments share a name, whatever its case, and a department has one promise
  about a system. A file that breaks this is refused, even if an earlier version saved it, and the
  repeat is named.
- Earlier versions opened such files, so a browser may hold a register with repeats. That's mended as
  it's read, and a notice says so until the next change. A second "Payroll" becomes "Payroll (2)", or
  the next free number, and repeated promises become one with the strictest of their terms.
- A requirement that a file or the browser lists twice is taken as one, in the place of its first
  mention, with no notice.
- A form isn't saved if another tab has changed what it shows, since that would put old values back.
- A removal asks just once, whatever another tab does meanwhile. So a promise that's added while the
  question is open goes too, and Undo restores it.

## The rules, and how they're checked

The rules are in site/src/rules, which has no vars or views. Those in the tables are **proved**
there, for every register. A system *relies on* itself and all that it requires, however indirectly,
and a backup *counts* for it if it's its own, or some chain down to it has no mark. reliance.stet
defines both apart from the code. A *return* is the time from the disaster until a system is back, and
a *mark* is "running only".

| Times | In |
|-|-|
| A system is never ready before anything that it requires, however indirectly, even if it has a supplier. | schedule.stet |
| Without a supplier, a system's restore starts the moment that its last requirement is back, and the system is back when the restore ends. | schedule.stet, suppliers.stet |
| A supplier's time is never added to the requirements'. The system is back at that time or with the last of them, whichever is later. | schedule.stet, suppliers.stet |
| A system in a circle gets no time, and nor does one that waits on it. Working out the times always ends. | schedule.stet |
| Unless a system is blocked, its return is unknown if its own restore time or a requirement's return is, and only then. | schedule.stet |
| The latest rehearsal overrides the estimate and every other rehearsal. | system.stet |
| Data loss is the longest interval among just the backups that count. It's everything if one of those is missing, and otherwise unknown if one is unknown. | loss.stet, links.stet |
| Marks don't change a return, who is overdue, or which requirements are circular. | marks.stet, stage.stet |
| The supplier's box doesn't change data loss, which backups are weak, or which are found for "Not counted". | suppliers.stet |
| On the timeline, no system is back before all that it requires, and only a supplier starts work before then. No system counts as waiting once its requirements are back. | stage.stet |
| If a supplier's system has a known return, it counts as restoring from the disaster until the supplier is done. | stage.stet |
| The timeline lists each system once, and never above one that it requires, unless it's blocked. | stage.stet |
| A promise is overdue from when it's due, for as long as its system is certain to be down. | stage.stet |
| The timeline's scale reaches every known return, and the end of the known steps of every unknown one. So nobody is overdue beyond it, unless their system is blocked. | axis.stet |

| Promises | In |
|-|-|
| Every promise is judged once, with the broken ones first, and then by when they're due. | outlook.stet |
| A promise is called kept if its system is known to be back in time and every backup that counts is known to meet any limit on data loss, and only then. | outlook.stet |
| If a promise that limits data loss is kept, every backup of a system that it relies on either meets the limit or is found for "Not counted". | outlook.stet |
| A promise is called broken if its system is blocked, or the return or the loss is known to be too much, and only then. | outlook.stet |
| What must be trimmed, or is to spare, is exactly the gap between the figure and the promise, for the return and for data loss. An "at least" trim is the overrun of the known parts. | verdict.stet, outlook.stet |

| What's to blame | In |
|-|-|
| The slowest chain is a real chain, down to a system that requires nothing or has a supplier. Its known restores add up to the system's time, with a supplier's counted only if the chain begins there. No chain takes longer, and only a blocked system has none. | chains.stet, outlook.stet |
| Each chain under "Too slow as well" is a real one that overruns the promise. | chains.stet, outlook.stet |
| Every circular requirement is named in a circle, and no other is. A blocked system always relies on a circle that's named for it, and no other system does. | circles.stet, outlook.stet |
| An unknown return names every untimed system that it relies on, and no other. There's always at least one. | outlook.stet |
| The weak backups that are named are just those that count and can't be shown to meet the limit. | outlook.stet |
| Sorting those for a card adds and loses none, and puts the worst first. Drawing them is only tested. | outlook.stet |
| "Not counted" has just the backups that the marks leave out and that can't be shown to meet the limit. A system's own is never one. | outlook.stet |
| The backup that a system's page blames is one that counts. | outlook.stet |
| The way that's shown to a circle or a backup is a real chain. The search that's used for a backup never crosses a mark. | links.stet |

| The register | In |
|-|-|
| No requirement or promise refers to something that isn't in it. No two systems share a name, nor do two departments, and a department has at most one promise about a system. | register.stet |
| No system lists a requirement twice. One that's given twice is kept at its first mention, and none is lost. | register.stet, system.stet |
| A mark is only ever on a requirement, and goes when that does. Setting the marks on one system for all that require it changes nothing else. | register.stet |
| A change stores what it was given and leaves the rest alone, except that a removal takes along what referred to it. Editing a system keeps its rehearsals. | register.stet |
| The register refuses a change only for a repeat, or for naming something that isn't there, and then changes nothing. | register.stet |
| Saving a form puts its entry in the register. It removes no system, department, promise or rehearsal, and overwrites nothing that has changed since it opened. | entry.stet |
| The form under "Required by" isn't saved if the systems that it lists, or their marks, have changed since it opened. A rehearsal isn't saved if the supplier's box has. | entry.stet |
| A what-if changes nothing but the restore times of the systems that are tried. | register.stet |
| The warning of future dates finds every system with a rehearsal after tomorrow, and no other. | dates.stet |
| A saved copy opens as the same register, whatever the date, unless a system's id has been emptied by hand. That the file's indentation makes no difference is only tested. | register_file.stet |

It's also proved, in app.stet, that the page waits for a yes before it removes a system, a department,
a promise or a rehearsal. It waits for one before it replaces the register too, unless it finds that
the register is empty or the example. Undo and Redo don't ask. This proof rests on Stet's experimental
model of a page, and doesn't say that the question named the right thing.

**Where the proofs stop.**

- They cover the rules, and not the page around them. Reading what's typed, keeping the register in
  the browser, Undo, handing the rules the right register, and wording and drawing the answers are
  only tested.
- That a change leaves the rest alone, and is refused only for a reason, is proved for each single
  change to the register. It's only tested that saving a form makes no other change, and that a good
  form is accepted.
- They don't rule out a panic or a slow screen, or a hang in anything but working out the times.

**Checked at run time:** what's read from a file or from the browser has its names, times and
references checked as it's read. A mended register is checked for repeats on every read.

These are **only tested**:

- On generated hospitals, mostly against a slow model: that the late chains that are found are the
  slowest and that none is missed, the what-if sliders' counts and ranking, that the way to a circle
  or a backup is found and is the shortest, that no system is named in two circles, that a printout
  has each circular requirement once, the standings, trims and "Not counted" lists that the cards
  show, what the spreadsheet blames and lists, and that marks change no chain of restores, nor how
  the circles are named. The returns, chains, sliders, cards and spreadsheet are tried both with
  suppliers and without.
- By examples, and some generated input: reading and showing times, which names count as the same,
  that the backup which a system's page blames is the nearest, laying out the map, reading and writing
  files, mending repeats, and telling the planner's own register from an empty one or the example.
- That "Not counted" is alphabetical and is printed, that a card's chain to a backup goes round the
  marks, that the table, a system's page and the map show them, and that older registers have none.
- That a supplier's own chain is the one shown in a tie, its labels, hints and bar, that older
  registers and the example have none, and that with none the page's figures are as they were.
- That the warning of future rehearsals is drawn on every screen, with the computer's date.
- That the timeline counts and lists each overdue department, and that its slider stays in place.
- That the form refuses a future rehearsal, and that a what-if is marked, and never saved or exported.
- That Undo only ends a what-if, on generated mixes of changes, what-ifs, Undo and Redo.
- That a whole name and Enter pick that system or department, on generated names.
- That a printed map is on one sheet, with every box whole and just the register's arrows. A script
  reads that back from Chromium's PDFs, for maps of up to 121 systems.
- That a card shows its first 12 weak backups and then the rest, with ties in order, on generated
  hospitals.
- That with limits on data loss, Promises opens within 2 s for 300 systems, with a circle or without,
  and within 5 s for 600 with one. A slower machine passes if the limits at most double its time.
- That each printed sheet of the Systems table has its headings, over the same rows as on the screen,
  and that the timeline's bars stay with their names.
- With two tabs: that a form isn't refused for a change to something else, that it keeps what was
  typed, that a removal asks once, and that Undo and Redo don't erase the other tab's work.
- All else that the page draws and does. Page tests read back its figures, lists and drawings, and
  cover the forms, the keyboard, undo, damaged or full storage, narrow screens, random use and a register
  of 300 systems, with and without a circle.

## The code

In site/src, store.stet has the saved register, undo and the what-if. screens/ has a file for each
screen, and they share parts/ and forms/. A form hands the store an `Entry`. What's saved is
`Records`, and a `Register` is made from that. saved/ records its layout, so run `stet accept` after
changing one of its types.

The scripts in test/ drive the built page in Chromium from node, since a page test has neither sheets
of paper nor real time.

It uses Stet's look, data table, zoomable, undo, uploads, icons, dialogs, menus, a popover, comboboxes,
toasts, tooltips and shortcuts. It leaves out tabs, since each screen has an address of its own, tree_view,
since dependencies are shared and can be circular, and sortable and panes, since nothing is ordered
or resized by hand. The timeline is a drawing and not a data table, and the form of marks is a plain
list of checkboxes, since it has one order and no columns, and a system's form shares it.
