# Detector Module Build Register

This is a workshop register for people who build a particle detector. They glue tested sensors and
readout boards into modules, and bolt the modules onto supports. The page records each part, its
tests and where it's fitted. It grades the assemblies, suggests which parts to glue together, and
shows what can be recovered when something fails. It runs in the browser, with no server.

Four rules always hold, and each is proved:

1. A part is in at most one slot.
2. A glued part never returns to stock.
3. An assembly never grades higher than its worst part.
4. Replacing a part voids the earlier tests of the assemblies that contain it.

They hold within one register. Restoring a backup swaps in another, so an older one can undo gluing
and bring back void tests.

## Running it

It's written in Stet, whose pages are experimental.

    stet run --watch    # serves it, and prints the address
    stet test           # most page tests need Chromium
    stet prove
    stet release        # writes site/dist, whose host has to answer other paths with index.html

The first visit opens an example workshop, with five screens:

- **Detector** draws every support and module by grade, and lists what needs attention and what's
  ready to mount.
- **Bench** suggests sets of sensors with similar voltages, and builds modules from them.
- **Parts** lists and registers parts. On a part's own screen you record tests, and fit, replace,
  remove or dismantle.
- **Criteria** has each kind's measurements and their limits.
- **Log** has everything that was done, and by whom.

The **Workshop** menu takes your name, and downloads or restores a backup.

## A first build

1. Click "Start your own register", and then "Replace it". The register is now empty.
2. Go to Parts. For each block below, click "Paste rows", choose the kind of part, paste the block
   and click "Record them". A row has a serial, and then any readings.

   Support:

   ```
   SUP-1
   ```

   Sensor:

   ```
   Serial,Leakage current (µA),Operating voltage (V)
   S1,0.5,300
   S2,0.6,302
   S3,0.4,305
   S4,0.7,304
   S5,0.5,340
   ```

   Readout board:

   ```
   R1,0.05
   ```

   Power board:

   ```
   P1,5
   ```

3. Go to Bench. It suggests "Set 1 · Inner ring", at "Grade A · 300–305 V". S5 is left out, since
   its voltage is too far from the others'. Click "Build set 1", and then "Glue it together".
4. The new module, M-001, is under "Waiting for a test". Click it, click "Record a test", enter 600
   for Noise and click "Save the test". It's now grade A.
5. Go to Detector. Click "Mount" beside M-001, and then "Bolt it on". The page says "1 of 6
   positions have a suitable module."
6. Now S2 fails a retest. Go to Parts, and paste this as a Sensor row. The dialog says "This also
   fails M-001 and SUP-1." Click "Record them".

   ```
   S2,9,302
   ```

7. Go to Detector, and click S2 under "Needs attention" to see all that it affects. There, "Find a
   replacement for S2" would lose only that sensor. Click "Dismantle M-001" instead. The dialog
   shows that P1 goes back to stock, and that S1 to S4 and R1 are lost with the glue. "Dismantle it"
   does that.

## The rules

The brief leaves the details open. The layout and the standard criteria are made up, and aren't
those of a real experiment.

### Parts and jobs

- A **module** has four sensors and a readout board, which are glued, and a power board, which is
  bolted. A glued part that's taken out is lost, but that doesn't harm the others.
- A **support** is a wedge with one inner position that needs grade A, two middle ones that need B,
  and three outer ones that need C. The drawing puts eight to a disc, in order of serial.
- A part can be **fitted** exactly when it's in stock and has passed, and the slot is empty, is for
  its kind and is in an assembly that hasn't been written off. A voltage mismatch, or a grade that's
  too low for the ring, gets only a warning, since the register has to record what was really built.
- Fitting or removing a part **voids** tests for good, just as replacing one does.
- **Dismantling** loses the glued parts of each module that's broken open, and returns the rest to
  stock.
- A part can be **scrapped or deleted** exactly when it's in stock with nothing in it.
- Each job adds one entry to the **log,** which stays in the order of entry and never changes.
  Several jobs are done in order, and if one is refused, none is done.
- There's **no undo,** since that would return glued parts to stock. Correct a reading with another
  test that's no older, and delete a loose part that was registered by mistake.
- **Batches** that differ only in the case of A to Z are one batch, in a failure's list and in the
  table's filter. Each part shows its batch as it was typed.

### Criteria

- Each kind has one to four **measurements,** of which at least one is required. Each has a name
  that's unique within its kind, ignoring the case of A to Z, a unit that may be blank, a direction,
  and limits for A, B and C, each strictly looser than the last.
- A new measurement goes last. Once any part has a reading of one, even a void reading or a
  written-off part's, it can't be removed, and its unit and direction are fixed.
- The criteria belong to the register, and travel in its backups. An empty register, the example,
  and anything saved before there were criteria all start with the standard ones.
- They're changed one kind at a time, which regrades every part from its readings. A **preview**
  lists each part whose grade would change, and each support that would start or stop counting as
  failed, but no written-off part. The log's one entry is in each one's history.

### Tests

- A **test** has readings of at least one of its kind's measurements, and only a sensor's has a
  voltage, which it needs. Any part can be tested until it's written off.
- A test may say **when it was measured,** to the minute, in the browser's time zone. Otherwise it's
  measured as it's entered, and is the part's newest, as a pasted row always is. "Latest" goes by
  that time, for readings and for a sensor's voltage. Of two at the same moment, the one entered
  last is the later.
- A time is refused if it's in the future, is incomplete or doesn't exist, like one that the clocks
  skip in spring. One that they repeat in autumn means the first of the two. A time before 2000 is
  refused with a word about the year, though tests that are already saved stay.
- An assembly's test is **void if it was measured before the assembly last changed,** however late
  it's entered. Building a module counts as a change. The dialog warns of it, and saves the test as
  void.
- In anything saved before tests had times, each was measured when it was recorded, and the log says
  when each assembly last changed.

### Grades and failures

- The **grades** are A, B, C, pending and failed, in that order. A reading earns the best grade
  whose limit it's within or exactly on.
- Each measurement counts by its latest valid reading. With none, a required one is missing, and so
  pending. An **optional** one is ignored, unless its latest reading is void and past the limit.
  Then it's missing too, even if the test was entered as void. That's a void reading's only effect
  on a grade.
- A part's own grade is the worst of its measurements. An assembly's grade is the worst of that and
  of everything inside it, and an empty slot counts as pending.
- A **support counts as failed** while any measurement's latest reading is past its limit, void or
  not. So after a change of modules its grade is pending, but it stays among the failures in "Needs
  attention", and its screen says which reading fails. Only three things clear that: a pass of the
  same measurement that's no older, even a void one; deleting its record; or new criteria.
- A part's screen and "Needs attention" name the measurements that fail or are missing. They never
  put a failure down to a retest, since a change of limits may have caused it.

### The plan

- The plan serves the rings **from the inside out,** each with the lowest grade that will do. Within
  a ring it holds parts for mounted modules, then offers modules from stock, then matches sets, and
  then sets boards aside for the positions that are still short.
- A **set** is four sensors within the voltage limit. It borrows sensors only from the next grade
  up, and only once that grade's ring has all that it needs.
- A set is a **spare** only if no ring that it's good enough for is short. Otherwise it goes to that
  ring, after the ring's other sets, counts as matched, and gets the lowest grade of boards that
  will do there. So the outer ring may get four grade A sensors, but never one to top up a set.
- The plan hopes for the best from a **missing reading,** but not from those that a part has. So a
  module with a grade B reading isn't counted on for the inner ring, even while it's pending.
- Parts are **held** for a mounted module that has empty slots and is otherwise good enough for its
  ring, if stock can fill them all. Its position then counts as mounted. If stock can't, nothing is
  held, and the position counts like one whose module has failed.
  - These modules are served in order of support and position. The parts have to be good enough for
    the ring, and a better sensor is borrowed only as it would be for a set. The lowest grades come
    first, and then the closest voltages.
  - New sensors have to keep all four within the voltage limit. A module that lacks only boards gets
    them even if its sensors are too far apart, as it would count as mounted if it were whole.
  - The bench says what's held for which module. A held part is in no suggested set, but can be
    picked by hand. Its line in the build dialog names the module, and choosing it gives a warning
    that names both.
- A **failed support** is offered nothing to mount, though its positions count in the ring's totals
  and a module can be fitted by hand. The ring's other supports get the modules in stock first. If a
  tested one is left over, "Ready to mount" says that it's kept for the failed support.
- **"Fit" and "Replace"** list what's held for the slot first, and then the suitable parts, by
  lowest grade and then closest voltage. The "Best match" is the first with no warning, so it's
  never held for another module. A failed support has none.

### Pasted rows

- A row has the serial, a cell for each measurement in order, and then a sensor's voltage. A blank
  reading means not measured, and trailing blanks may be left off. A known serial gets a retest.
- A row that begins "Serial" has **headings.** Each must be the one that the dialog shows for its
  column, with or without its unit in brackets, ignoring the case of A to Z and surrounding spaces.
  Trailing ones may be left off. Otherwise nothing is recorded, and the dialog gives the line, the
  first wrong heading and what belongs there. Columns are never reordered.
- **Without headings, the order of a sheet's columns can't be checked.** They're taken to be in the
  dialog's order, as are any whose headings are left off.
- Rows have no dates, so **an old sheet** looks like new tests. The dialog lists each part and
  measurement whose grade a row would raise, with both grades. A measurement's first reading doesn't
  count, but a pass after a void one does. If any is listed, nothing is recorded until you tick that
  these are new readings, and the tick clears whenever the list changes.

### Scanning

- A scanner types a serial and Enter, so **a scan never confirms** building, fitting, replacing,
  mounting, removing, dismantling, scrapping or deleting. Enter does that only once you've moved to
  the button. It still saves a test and registers a part.
- A scan has to match a serial exactly, ignoring case and surrounding spaces. In "Fit" and "Replace"
  it chooses that part if it's on offer. Otherwise the dialog says so, and nothing is chosen.
- In "Find a serial", Enter opens only an exact match, or a row that you've moved to with the arrow
  keys. Otherwise the page says that the serial isn't in the register. A click opens a near match.
- In "Build a module", a scan replaces the serial even if a list has the focus, so letters don't
  pick from a closed list.
- A serial that the finder misses, or that "Register a part" refuses, is left selected for the next
  scan to replace. A click selects the whole of a module's serial or a missed one, so use the arrow
  keys to change part of it.

### Other tabs

- A dialog on a part's screen stops working if another tab does a job on that part, fits or removes
  something in it, or regrades it with new criteria. Close it and look again.
- If the part is **deleted,** the dialog closes and the page says so, and it stays shut even if the
  serial is used again. "Mount" stays open, says so and can't be used. Even a tab that hasn't heard
  of the deletion saves nothing.
- A test or paste dialog records nothing once another tab has changed that kind's criteria. New
  criteria aren't saved if another tab has changed any kind's since you began editing, or what the
  preview lists.

### Saving and backups

- The register is kept only in this browser, which allows about 5 MB. One of 4,900 parts and 2,400
  log entries took 1.9 MB.
- **If a save fails,** the page says so and offers the unsaved work as a download. If another tab
  saves meanwhile, its work is kept. The first doesn't see that work, can't save its own, and says
  that a backup wasn't restored or wasn't saved.
- **Restoring a backup** asks first. The question counts and names the parts that the backup has in
  stock but that are glued in, lost or scrapped here, and counts the log entries that the backup
  lacks. It says neither while the example is showing, but always says if the criteria differ. If
  another tab has since changed what it would say, you have to choose the file again.
- **A saved register or a backup is checked** each time it's read. Each slot and the part in it have
  to agree, the criteria have to keep their rules, and each reading has to be of one of its kind's
  measurements. Its history can't be checked, so a file that's edited by hand could free a glued
  part.
- If what was saved **can't be read,** the page shows the example and offers the text as a download,
  which is also what a backup then gives. Jobs are refused until you agree to replace it.

## Limits

**A failure can be missed or forgotten.**

- A pasted retest with a mistyped serial registers a new part, and the real one keeps its grade. The
  only sign is "1 new part" in the dialog's count. Likewise a heading such as `ID` becomes a part.
- Deleting a part forgets its failure, and the dialog doesn't mention its tests. The serial starts
  afresh, so an old sheet passes it with no tick, though its history still has the deleted part's
  entries. The page suggests that serial again if it was the highest.
- An old sheet can change a sensor's voltage, or lower a grade, without the tick.
- The dialogs understate what a test does to a support. A dated one that's called void can still
  start or clear a failure, and a pasted row that clears one is listed only as "pending to A" or the
  like.
- A written-off part still shows its grade in "Find a serial", as if it were in stock.

**The suggestions aren't always the best.**

- A module whose sensors are too far apart is still offered in "Ready to mount", and can be the
  "Best match". Only "Needs attention" warns of it.
- The plan can call a ring short that stock could fill, since sets are picked one at a time. With a
  10 V limit, B sensors at 100, 100, 110 and 110 V and A sensors at 95, 95, 115 and 115 V give the
  middle ring one set, where mixing them gives two. Likewise a waiting module may be given the only
  sensor that suits the next, when another would have done.
- Boards can sit idle. A short ring's are set aside before it has sensors, so a set or a waiting
  module further out may go without. The build dialog doesn't mark those as held.

**Times can be wrong.**

- Builds and repairs are dated when they're entered. If one is typed in late, a test that was
  measured in between is void, even a failure. So is one that's dated the very minute of the change,
  since that means the minute's start. Leave "Measured at" blank for it to count.
- A wrong clock's stamp can't be corrected. A test with no time is still the newest, and saved ones
  keep their order, but a dated one goes before the first that's stamped later, and all that follow
  that one. If an assembly's change is stamped in the future, its dated tests are void until then.
  The preview shows what will count.
- A mistyped year isn't questioned if it's a past one from 2000 on.

**Work can be lost.**

- A restore also undoes later tests, failures included, and its question counts those only as
  missing log entries. It doesn't name a lost part that the backup still has in a module, or warn of
  work that was added to the example.
- A backup leaves out the voltage limit, and the question doesn't say so. Another browser matches
  sets within its own limit.
- Starting an empty register or loading the example resets the criteria, and its question doesn't
  say so.
- If two tabs save within a few milliseconds, one job may be lost though both say that it was done,
  since a browser has no lock on its storage.
- Escape closes the paste dialog without asking, and its rows go.
- A page from before tests had times can't read a register that this one has saved. One from before
  there were criteria grows by about a tenth when it's saved again.

## What's proved

The proofs hold for any criteria. They don't rule out a panic, or say what a screen draws.

- **Parts.** The four rules at the top hold. A glued part never moves to another slot, and a change
  voids exactly the tests around it.
- **Jobs.** Each job does what it says, moves no other part and adds one entry, with its subject,
  author and times. It isn't refused if it keeps the rules, and changes nothing if it is. Fitting,
  scrapping and deleting are allowed only as the rules say, and so is a test, apart from the times
  that only its dialog refuses.
- **Tests.** Entering one alters, voids or revives no other. A reading with no time counts. A dated
  one never overrides a later one, and is void if it's from before the last change. So long as no
  clock has gone back, readings and voltages go by the latest measured.
- **Grades.** Readings, parts and assemblies are graded as the rules say. So no part passes while
  any latest reading is past its limit, void or not, or while a required one is missing.
- **Criteria.** A change is allowed exactly when it keeps each measurement that has a reading, and
  the criteria and preview are still those that were agreed to. The preview and the log's entry list
  just what the rules say. It alters no part's record or other kind's criteria, and no other job
  changes them.
- **Failures.** A retest regrades only its part and the assemblies around it. Its preview lists just
  those, all as failed if a failing reading would count. "Needs attention" has each fitted part, and
  each assembly still in use, that fails on its own reading. Only the three things in the rules
  clear a failed support that's in use, and new criteria only if their preview says so.
- **Recovery.** The lists of what fails with a part, is lost with the glue, can be unbolted or
  shares its batch have every such part and no other. So do a dismantling's preview and report, and
  the list of the assemblies that the batch is directly fitted in.
- **The plan.** No part is promised twice, and no position is offered two modules or one that it
  doesn't need. Each ring's four counts are right.
  - Each promised part is in stock, of the right kind and good enough for its ring, or is a pending
    module whose valid readings are. Only a module that has passed is ready to mount, and never on a
    failed support.
  - A set is four different sensors within the voltage limit. What's held for a module fills exactly
    its empty slots, and new sensors keep it within the limit.
  - While a ring is short, no sensor that's good enough for it goes further out or into a spare. The
    outer ring gets grade A sensors only as a whole set.
  - A position that needs a tested module, or boards for a set, gets the lowest grade that will do
    of those that its ring and the ones further in have left. It goes without only if there's none.
    A failed support keeps no module from a sound one in its ring.
  - No four leftover sensors of one grade match, and the matcher finds a set whenever the sensors
    that it's given have one.
- **Choosing a part.** A slot's list has each part that could be fitted, once, in the rules' order,
  with each warning exactly when it applies. The "Best match" is as the rules say, so it suits the
  ring, and a sensor is within the voltage limit of the others.
- **Saving.** The page saves only to do jobs, change a setting or swap in another register, and asks
  before each swap. Jobs change nothing else, and never a register that can't be read.
  - No job is saved if a part or the criteria that it comes with are no longer those of the newest
    saved register.
  - The lists of what pasted rows would raise and what a restore would free are exact. Rows make no
    raise that wasn't agreed to, and unless the example is showing, a restore goes ahead only if its
    list is still right.

## What's only tested

Everything else is only tested, including these:

- **The screens.** That covers what they show, what a scan and Enter do, and that each dialog passes
  on the right job, parts, criteria, preview or ticked list.
- **Other tabs.** Tests check that two can't use the same part, that a dialog stops or closes, and
  that a part is told from a later one with its serial.
- **Input.** That covers pasted rows, their headings, the criteria form, and a time's limits and
  zone.
- **Records.** That covers the layout, the standard criteria, all wording and each part's history.
- **Failures.** That covers a preview's other grades, what a failure names, and the rest of "Needs
  attention".
- **The plan's choices.** Tests check when parts are held and which, which sensors the matcher is
  given, that a ring uses its own grade before it borrows, and that one grade makes as many sets as
  it can. They also check the order of positions, a spare's boards, the grade that an unmounted
  module calls for, and the count of suitable modules.
- **Storage.** That covers handing the text to the browser, reading backups both new and old, and
  the rest of what a restore says.

## The code

site/src/rules has the rules, with no vars or views. Start at register.stet, and then read
parts.stet, grading.stet, logbook.stet and planner.stet. A file whose name ends in `_rules` is used
only by claims. site/src/workshop.stet has the saved register, and site/src/views has the screens. A
new dialog uses job_dialog.stet, and rules/premises.stet says how it guards against other tabs.

The page uses Stet's look, data tables, pagination, dialogs, toasts, tooltips, popover, combobox,
file button and icons. It leaves out these parts:

- **tree_view** doesn't suit six fixed slots, whose buttons have to show without a hover.
- **zoomable** isn't needed, since a disc fits the window, and a click opens a part at full size.
- **A data table** doesn't suit the criteria, since each is drawn as a scale and edited in a form.
- **undo** would return glued parts to stock.
- **SearchableSelect** isn't in the build dialog, since a plain select shows the sensors in order of
  voltage.
