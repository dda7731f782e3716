# Detector Module Build Register

A workshop register for building a particle detector. It records sensors, boards, modules and
supports, suggests which parts to glue together, and shows what can be recovered when something
fails. It runs in the browser, with no server. It's written in Stet, whose pages are experimental.

    stet run --watch    # serves it, and prints the address
    stet test           # most page tests need Chromium
    stet prove
    stet release        # writes site/dist, whose host has to answer other paths with index.html

## Using it

The first visit opens an example workshop. Click the red module to see what its failed sensor
affects, and then repair it, swap it or dismantle it.

- **Detector** draws every support and module by grade, and lists what needs attention and what's
  ready to mount.
- **Bench** suggests sets of sensors with similar voltages, and builds modules from them. It also
  says which parts are held for mounted modules.
- **Parts** lists everything. Register parts one at a time, or paste rows from a spreadsheet. On a
  part's own screen you record tests, and fit, replace, remove or dismantle.
- **Log** has everything that was done, and by whom.
- **Workshop** takes your name, and downloads or restores a backup.

The register is kept only in this browser, which allows about 5 MB. One of 2,800 mostly loose parts
took 1.2 MB. If a save fails, the page says so and offers the unsaved work as a download.

## What was decided

The brief leaves these open. The layout and the test limits are made up, and aren't those of a real
experiment. They're in site/src/rules/kinds.stet.

- A **module** has four sensors and a readout board, which are glued, and a power board, which is
  bolted. One glued part can be replaced without harming the others.
- A **support** is a wedge with one inner position that needs grade A, two middle ones that need B,
  and three outer ones that need C. The drawing puts eight to a disc, in order of serial.
- The **grades** are A, B, C, pending and failed, in that order. The latest test counts. An assembly
  with an empty slot or no valid test is pending at best.
- **Fitting or removing** a part voids tests, just as replacing one does.
- **Suggestions** serve the rings from the inside out, each with the lowest grade that will do. A set
  borrows sensors only from the next grade up, and only once that grade's ring has all it needs.
  Sets are picked one at a time, so with mixed grades there may be a way to make more of them.
- A set is a **spare** only if no ring that it's good enough for is short. Otherwise it goes to that
  ring, after the ring's other sets, counts as matched, and gets the lowest grade of boards that
  will do there. So the outer ring may get four grade A sensors, but never one to top up a set.
- Parts are **held** for a mounted module that has empty slots and is otherwise good enough for its
  ring, if stock can fill them all. Its position then counts as mounted. If stock can't, nothing is
  held, and the position counts like one whose module has failed.
  - The parts have to be good enough for the ring, and new sensors have to keep all four within the
    voltage limit. A better sensor is borrowed only where it could top up a set for that ring. The
    lowest grades come first, and then the closest voltages.
  - Within a ring, these modules come before new sets, in order of support and position. They come
    after the rings further in, which set boards aside even for the positions that are short.
  - A module that lacks only boards gets them even if its sensors are too far apart, as it would
    count as mounted if it were whole.
  - The bench says what's held for which module. A held part is in no suggested set, and is never
    the "Best match" for another module. It can still be picked by hand.
- A support that has **failed** its own test is offered nothing to mount, though its positions still
  count in the ring's totals. Within each ring, the other supports get the modules in stock first.
  If a tested one is left over for it, "Ready to mount" says that the module is kept for it.
- A voltage mismatch, or a grade that's too low for its ring, gets a **warning** and isn't refused,
  since the register has to record what was really built.
- There's **no undo**, since that would return glued parts to stock. Correct a reading with another
  test, and delete a loose part that was registered by mistake.

## What's proved

The first three hold for every change that a register allows. Restoring a backup or starting over
swaps in a different register, and it's proved that the page asks before it calls the code for that.

- A part is in at most one slot, and that slot is for its kind.
- A sensor or a readout board that has been glued never returns to stock or moves to another slot.
- When a part is fitted or removed, every earlier test of the assemblies around it becomes void for
  good, and no other test does.
- A part can be fitted exactly when it's in stock and has passed, and the slot is empty, is for its
  kind and is in an assembly that hasn't been written off.
- An assembly's grade is the worst of its own test and its parts, so a failed part fails it.
- A worse reading never earns a better grade.
- The matcher picks four sensors within the voltage limit from those that it's given, and finds a
  set whenever there is one. That they're four different sensors is only tested.
- The sensors that the matcher picks to complete a module keep all of its sensors within the voltage
  limit. That it finds them whenever it can, and picks the best, is only tested.
- No set is called a spare while a ring that it's good enough for is counted as short. The counts
  are only tested.
- A module is kept for a failed support only if, in that ring, one is offered for every position on
  a sound support that's empty, or whose module has failed or is too low. That this also goes for a
  module that stock can't complete, and that no module is just left off the list, is only tested.
- After a dismantling, each part that's reported reusable is in stock, and each that's reported lost
  is lost. That the report leaves nothing out is only tested.

## What's only tested

- That the best grades are saved for the inner rings, and which parts are held for which module.
- That no part is promised twice, whether to a set or to a waiting module. A test carries out the
  whole plan in workshops that are drawn at random.
- That a job is done whole or not at all, also when two tabs want the same part. A browser has no
  lock on its storage, so if two tabs save within a few milliseconds, one job may be lost.
- What a failure affects, the ranking of replacements, pasted rows, backups and the log.
- Everything that the screens show, in Chromium and in Stet's simulated browser.

## The code

site/src/rules has the rules, with no vars or views. Start at register.stet. site/src/workshop.stet
has the saved state, and site/src/views has the screens.

The page uses Stet's look, data tables, pagination, dialogs, toasts, tooltips, popover, combobox,
file button and icons. These parts might have fitted, and were left out:

- **tree_view,** since an assembly is six fixed slots, whose buttons have to show without a hover.
- **zoomable,** since a disc fits the window, and a click on it opens that part at full size.
- **undo,** for the reason above.
- **SearchableSelect** in the build dialog, since a plain select shows the sensors in order of voltage.
