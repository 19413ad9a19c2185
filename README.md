# Recovery Promise Register

A page for a hospital's recovery planner. It compares each promised recovery time with what the
supporting systems really allow, and shows which chain is to blame and how much must be trimmed.
It has no server, and keeps the register in the browser. It's written in Stet, whose pages are
experimental, and has been tried only in Chromium.

    stet run --watch    # serves it at http://127.0.0.1:8080
    stet test           # runs the tests, some of which need Chromium
    stet prove          # proves the claims
    stet release        # writes the site to site/dist, to serve at the top of any static host

## Using it

It opens on a made-up hospital. Change that, or start your own register.

- **Promises** lists them with the broken ones first. Drag a slider to try a faster restore. Such a
  what-if is marked on every screen, and is never saved or exported.
- **Timeline** draws the whole recovery, with a clock to drag or play.
- **Map** draws what rests on what, and marks the late chains and the circles.
- **Systems** is where you record requirements, estimates, backups and rehearsals.
- **Departments** shows who is counting on what.

Type a time with its unit, as in `45 min`, `1.5 h` or `1 d 6 h`, up to a year. Undo takes back the
last 200 changes, until the page is reloaded or another tab changes the register. The File menu
saves and opens copies, and exports the promises as CSV. Save a copy somewhere that would survive
the disaster.

## Where the brief was silent

The first two are the ones that its owner may want otherwise.

- **Data loss is set by the worst backup** among a system and all that it requires, since it may
  keep its data in any of them. Mark such things as the network as keeping no data. A backup that's
  unknown makes the loss unknown, and with one that's missing, everything could be lost.
- **An unknown time can still break a promise.** If its known steps alone are too slow, the return
  stays "Unknown", and the promise is broken by "at least" their overrun. Otherwise it's "Can't tell".
- An estimate or a rehearsal times a system's own restore, from when all that it requires is up.
- The latest rehearsal is the latest by date, or of two on one day, the one recorded second. One
  that's dated in the future is refused. A file is allowed a day, for time zones.
- A circle can be recorded. Its members and all that wait on them are "Blocked", and promises about
  them are broken.
- A promise that's met to the minute is kept. One that limits data loss too has to meet both.
- Trimming the slowest chain may not be enough, so up to three others that overrun are shown.

## The rules, and how they're checked

The rules are in site/src/rules, which has no vars or views. These are **proved** there, for every
register, about calls that return:

| Rule | In |
|-|-|
| A system is never ready before anything that it requires, however indirectly. Its restore starts just when the last of those is ready. | schedule.stet |
| A system in a circle gets no time, and nor does one that waits on it. A system is blocked only if something that it requires is. | schedule.stet |
| A return is unknown just when the system's own restore or a requirement's return is, unless it's blocked. | schedule.stet |
| The latest rehearsal overrides the estimate and every other rehearsal. | system.stet |
| The slowest chain is a real chain of requirements, whose known restores add up to the system's time. | chains.stet |
| What must be trimmed is exactly the gap between the figure and the promise. | verdict.stet, outlook.stet |
| A promise is called kept only if its system is known to be back in time, and within any limit on data loss. | outlook.stet |
| A known data loss is never less than the backup interval of the system or of anything that it requires. | loss.stet, links.stet |
| On the timeline, a restore hasn't begun until all that it requires is back. | stage.stet |
| No requirement or promise refers to something that isn't in the register. | register.stet |

These are **only tested**:

- Against a slow model, on generated hospitals: naming the circles, finding the other late chains,
  and that data loss counts no unrelated system.
- By examples, and some generated input: reading and showing times, ranking the what-if sliders,
  laying out the map, and reading files.
- Everything that the page draws and does. Page tests read back its figures, lists and drawings,
  and cover the forms, undo, two tabs, damaged or full storage, narrow screens, random use and a
  register of 300 systems.

## The code

In site/src, store.stet has the saved register, undo and the what-if. screens/ has a file for each
screen, and they share parts/ and forms/. saved/ records the layout of saved data, so run
`stet accept` after changing one of its types.

It uses Stet's look, data table, zoomable, undo, uploads, icons, dialogs, menus, comboboxes, toasts,
tooltips and shortcuts. It leaves out tabs, since each screen has an address of its own, tree_view,
since dependencies are shared and can be circular, and sortable and panes, since nothing is ordered
or resized by hand. The timeline is a drawing and not a data table.
