# Detector Module Build Register

A workshop register for building a particle detector. It records sensors, boards, modules and
supports, suggests which parts to glue together, and shows what can be recovered when something
fails. It runs in the browser, with no server. It's written in Stet, whose pages are experimental.

    stet run --watch    # serves it, and prints the address
    stet test           # most page tests need Chromium
    stet prove
    stet release        # writes site/dist, whose host has to answer other paths with index.html

## Using it

The first visit opens an example workshop. Click the red module to see what its failed sensor
affects, and then repair it, swap it or dismantle it.

- **Detector** draws every support and module by grade, and lists what needs attention and what's
  ready to mount.
- **Bench** suggests sets of sensors with similar voltages, and builds modules from them. It also
  says which parts are held for mounted modules.
- **Parts** lists everything. Register parts one at a time, or paste rows from a spreadsheet. On a
  part's own screen you record tests, and fit, replace, remove or dismantle. A result that's typed in
  late can say when it was measured.
- **Criteria** has each kind's measurements and their limits, and changes them after a preview.
- **Log** has everything that was done, and by whom.
- **Find a serial** takes typing or a scanner. Enter opens only an exact match, ignoring case and
  surrounding spaces, or a row that you've moved to with the arrow keys. Otherwise the page says that
  the serial isn't in the register, and leaves it selected, so that the next scan replaces it. A click
  opens a near match.
- **A scanner** types a serial and Enter, so a scan never confirms building, fitting, replacing,
  mounting, removing, dismantling, scrapping or deleting. Enter does that only once you've moved to
  the button. It still saves a test and registers a part.
  - In "Fit" and "Replace", a scan chooses the offered part with exactly that serial, ignoring case
    and surrounding spaces. If there's none, the dialog says so, and nothing is chosen.
  - In "Build a module", a scan replaces the serial, even if one of the lists has the focus. So
    letters don't pick from a closed list. A click selects the whole serial, as it does in the finder
    after a miss, so use the arrow keys to change just a part of it.
  - In "Register a part", a serial that's refused is left selected too.
- **Workshop** takes your name, and downloads or restores a backup.

The register is kept only in this browser, which allows about 5 MB. One of 4,900 parts and 2,400 log
entries took 1.9 MB. If a save fails, the page says so and offers the unsaved work as a download. If
another tab saves meanwhile, the first doesn't see that work, and can't save its own or a restored
backup. The other tab's work is kept, and the page says that the backup wasn't restored or wasn't
saved.

## What was decided

The brief leaves these open. The layout and the criteria that a register starts with are made up, and
aren't those of a real experiment. They're in kinds.stet and criteria.stet, in site/src/rules.

- A **module** has four sensors and a readout board, which are glued, and a power board, which is
  bolted. One glued part can be replaced without harming the others.
- A **support** is a wedge with one inner position that needs grade A, two middle ones that need B,
  and three outer ones that need C. The drawing puts eight to a disc, in order of serial.
- The **criteria** give each kind one to four measurements, of which at least one is required.
  - Each has a name that's unique within its kind, ignoring the case of A to Z, a unit that may be
    blank, a direction, and limits for A, B and C, each strictly looser than the last.
  - A new one goes last. Once any part has a reading of one, even a void reading or a written-off
    part's, it can't be removed, and its unit and direction are fixed.
  - They belong to the register, and travel in its backups. An empty register, the example, and
    anything saved before there were criteria all start with the standard ones.
- A **test** has readings of at least one measurement, and a sensor's has its voltage too.
- A test may say **when it was measured,** to the minute, in the browser's time zone. Otherwise it's
  measured as it's entered, and is the part's newest. So are pasted rows.
  - "Latest" goes by that time, for readings and for a sensor's voltage. Of two tests at the same
    moment, the one entered last is the later. The log stays in the order of entry.
  - A time that's in the future, is incomplete or doesn't exist is refused. That includes one that
    the clocks skip in spring. One that they repeat in autumn means the first of the two.
  - A time before 2000 is refused too, with a word about the year. Tests that are already saved stay.
  - **An assembly's test is void if it was measured before the assembly last changed,** however late
    it's entered. Building a module counts as a change. The dialog warns of it, and the test is
    saved as void. The ticket doesn't mention this, but the brief's rule on replacing calls for it.
  - In anything saved before tests had times, each was measured when it was recorded, and the log
    says when each assembly last changed.
- The **grades** are A, B, C, pending and failed, in that order. Each measurement counts by its latest
  valid reading, and one exactly on a limit earns that grade. With no valid reading, a required one is
  pending. A part's own grade is the worst of these, and an assembly with an empty slot is pending at
  best.
  - An **optional** measurement is ignored if it has no reading, or its latest is a void pass. If its
    latest is void and past the limit, it's missing like a required one, even if the test was entered
    as void. That's a void reading's only effect on a grade.
- A part's screen and "Needs attention" **name the measurements** that fail or are missing. They never
  put a failure down to a retest, since a change of limits may have caused it.
- **Changing the criteria** regrades every part from its readings, one kind's criteria at a time.
  - The preview lists each part whose grade would change, and each support that would start or stop
    counting as failed, but no written-off part. The log's one entry is in each one's history.
  - Nothing is saved if another tab has changed any kind's criteria since you began editing, or has
    changed what the preview lists. An open test or paste dialog records nothing once another tab has
    changed that kind's criteria.
- **Fitting or removing** a part voids tests, just as replacing one does.
- The plan hopes for the best from a **missing reading,** but not from those that a part has. So a
  module with a grade B reading isn't counted on for the inner ring, even while it's pending.
- **Suggestions** serve the rings from the inside out, each with the lowest grade that will do. A set
  borrows sensors only from the next grade up, and only once that grade's ring has all it needs.
- A set is a **spare** only if no ring that it's good enough for is short. Otherwise it goes to that
  ring, after the ring's other sets, counts as matched, and gets the lowest grade of boards that
  will do there. So the outer ring may get four grade A sensors, but never one to top up a set.
- Parts are **held** for a mounted module that has empty slots and is otherwise good enough for its
  ring, if stock can fill them all. Its position then counts as mounted. If stock can't, nothing is
  held, and the position counts like one whose module has failed.
  - The parts have to be good enough for the ring, and new sensors have to keep all four within the
    voltage limit. A better sensor is borrowed only where it could top up a set for that ring. The
    lowest grades come first, and then the closest voltages.
  - Within a ring, these modules come before new sets, in order of support and position. They come
    after the rings further in, which set boards aside even for the positions that are short.
  - A module that lacks only boards gets them even if its sensors are too far apart, as it would
    count as mounted if it were whole.
  - The bench says what's held for which module. A held part is in no suggested set, and is never
    the "Best match" for another module. It can still be picked by hand. In the build dialog, its
    line says which module it's held for, and choosing it gives a warning that names both.
- A support counts as **failed** while any measurement's latest reading fails. A change of modules
  voids that reading like any other, so the grade goes to pending, but the support stays among the
  failures in "Needs attention", and its screen says which reading fails.
  - It's offered nothing to mount, though its positions still count in the ring's totals. A module
    can still be fitted by hand.
  - Within each ring, the other supports get the modules in stock first. If a tested one is left
    over for it, "Ready to mount" says that the module is kept for it.
- **Batches** that differ only in the case of the letters A to Z are one batch, in a failure's list
  and in the table's filter. Each part shows its batch as it was typed.
- **Pasted rows** have the serial, a cell for each measurement in order, and then a sensor's voltage.
  A blank reading means not measured, and trailing blanks may be left off.
  - A row that begins "Serial" has **headings.** Each must be the one that the dialog shows for its
    column, with or without its unit in brackets, ignoring the case of A to Z and surrounding spaces.
    Trailing ones may be left off. Otherwise nothing is recorded, and the dialog gives the line, the
    first wrong heading and what belongs there. Columns are never reordered.
  - **In rows without headings, the order of the columns can't be checked.** They're taken to be in
    the dialog's order, as are any whose headings are left off.
- Rows have no dates, so **an old sheet** looks like new tests. The dialog lists each part and
  measurement whose grade a row would raise, with the old and new grades. A measurement's first
  reading doesn't count, but a pass after a void one does. If any is listed, nothing is recorded until
  you tick that these are new readings, and the tick clears whenever the list changes.
- **Restoring a backup** asks first. The question counts and names the parts that the backup has in
  stock but that are glued in, lost or scrapped here, and says how many of this register's log
  entries the backup lacks. It says neither while the example is showing. It always says if the
  backup's criteria differ. You can still go ahead, unless another tab has since changed what it would
  say, and then you have to choose the file again.
- A voltage mismatch, or a grade that's too low for its ring, gets a **warning** and isn't refused,
  since the register has to record what was really built.
- A dialog on a part's screen stops working if **another tab** does a job on that part, fits or
  removes something in it, or regrades it with new criteria. Close it and look again.
  - If the part is **deleted,** the dialog closes and the page says so, and it stays shut even if the
    serial is used again. "Mount" stays open, says so and can't be used. Even a tab that hasn't heard of
    the deletion saves nothing.
- There's **no undo**, since that would return glued parts to stock. Correct a reading with another
  test that's no older, and delete a loose part that was registered by mistake.

## Limits

**A failure can be missed or forgotten.**

- A pasted retest with a mistyped serial registers a new part, and the real one keeps its grade. The
  only sign is "1 new part" in the dialog's count. Likewise a heading such as `ID` becomes a part.
- Deleting a part forgets its failure, and the dialog doesn't mention its tests. The serial starts
  afresh, so an old sheet passes it with no tick, though its history still has the deleted part's
  entries. The page suggests that serial again if it was the highest.
- An old sheet can change a sensor's voltage, or lower a grade, without the tick.
- The dialogs understate what a test does to a support. A dated one that's called void can still start
  or clear a failure, and a pasted row that clears one is listed only as "pending to A" or the like.
- A written-off part still shows its grade in "Find a serial", as if it were in stock.

**The suggestions aren't always the best.**

- A module whose sensors are too far apart is still offered in "Ready to mount", and can be the "Best
  match". Only "Needs attention" warns of it.
- The plan can call a ring short that stock could fill, since sets are picked one at a time. With a
  10 V limit, B sensors at 100, 100, 110 and 110 V and A sensors at 95, 95, 115 and 115 V give the
  middle ring one set, where mixing them gives two. Likewise a waiting module may be given the only
  sensor that suits the next, when another would have done.
- Boards can sit idle. A short ring's are set aside before it has sensors, so a set or a waiting
  module further out may go without. The build dialog doesn't mark those as held.

**Times can be wrong.**

- Builds and repairs are dated when they're entered. If one is typed in late, a test that was measured
  in between is void, even a failure. So is one that's dated the very minute of the change, since that
  means the minute's start. Leave "Measured at" blank for it to count.
- A wrong clock's stamp can't be corrected. A test with no time is still the newest, and saved ones
  keep their order, but a dated one goes before the first that's stamped later, and all that follow
  that one. If an assembly's change is stamped in the future, its dated tests are void until then.
  The preview shows what will count.
- A mistyped year isn't questioned if it's a past one from 2000 on.

**Work can be lost.**

- A restore also undoes later tests, failures included, and its question counts those only as missing
  log entries. It doesn't name a lost part that the backup still has in a module, or warn of work
  that was added to the example.
- A backup leaves out the voltage limit, and the question doesn't say so. Another browser matches
  sets within its own limit.
- The question for an empty register or the example doesn't mention that the criteria will be reset.
- If two tabs save within a few milliseconds, one job may be lost though both say that it was done,
  since a browser has no lock on its storage.
- Escape closes the paste dialog without asking, and its rows go.
- A page from before tests had times can't read a register that this one has saved. One from before
  there were criteria grows by about a tenth when it's saved again.

## What's proved

The proofs hold for any criteria. The layout and the standard criteria are only tested. The proofs
cover calls that return, so they don't rule out a panic, and they don't say what a screen draws.

**The register.** The first three hold for every change that a register allows. Restoring a backup
swaps in another register, so an older one can undo gluing and bring back void tests.

- A part is in at most one slot, and that slot is for its kind.
- A sensor or a readout board that has been glued never returns to stock or moves to another slot.
- When a part is fitted or removed, every earlier test of the assemblies around it becomes void for
  good, and no other test does.
- A part can be fitted exactly when it's in stock and has passed, and the slot is empty, is for its
  kind and is in an assembly that hasn't been written off.
- A test can be recorded exactly when the part hasn't been written off, its readings are of that
  kind's measurements, it has a voltage just if it's a sensor's, and its time isn't in the future. A
  part can be scrapped or deleted exactly when it's in stock with nothing in it. None of these changes
  another part, and a change that's refused changes nothing.

**When a test was measured.**

- Entering a test alters no other test's readings, time or order, and voids or revives none.
- A dated reading that's entered late never overrides a later one of the same measurement.
- A reading that's dated before the assembly last changed is void, and replaces no valid one. It can
  still make an optional measurement missing, or a support count as failed, or clear either of those.
- Each job that fits or removes a part records when it was entered, and that's taken as the time of
  the change.
- A reading with no time of its own becomes the one that counts.
- So long as no clock has gone back:
  - A part's tests stay in order of time. Of two at the same moment, the one entered last is the later.
  - A new reading counts, unless it's from before the last change or that measurement has a later one.
  - A sensor's voltage is that of its latest test.
- Which times the field accepts, their time zone, the times that the screens show, and finding an old
  register's last changes in its log, are only tested.

**Grades.**

- A reading earns the best grade whose limit it's within, so a worse one never earns a better grade.
- A part's own grade is the worst of its measurements, each by its latest valid reading. A required
  one that has none is pending. So is an optional one whose latest reading is void and past the limit,
  and any other optional one that has none is ignored.
- So a valid reading that fails is never hidden by a reading of another measurement. No part passes
  while any measurement's latest reading is past its limit, void or not, or without a valid reading of
  each required one.
- An assembly's grade is the worst of its own grade and of everything inside it, so a failed part
  fails it. An empty slot counts as pending.

**Changing the criteria.**

- It's allowed exactly when each measurement that has a reading stays, with its unit and direction,
  and the criteria and the preview that were agreed to are still those of the newest saved register.
- It changes no other kind's criteria and no part's record, so no reading, place or void test.
- The preview has each part in use or in stock whose grade changes, with both grades, and each such
  support that starts or stops counting as failed, and no other. The log's entry names just those.
- No other job changes the criteria. A test that comes with the criteria that it was entered against
  is recorded only if they're still its kind's.
- Reading the form, the wording of refusals and of the entry, that the dialog draws the preview that
  it saves, and that the test and paste dialogs pass on their criteria, are only tested.

**Jobs.**

- Each job does what it says, and moves no other part. A replacement puts the new part in the old
  one's slot and voids the tests around it, and a build puts the parts in the slots in order.
- A job that keeps the rules above isn't refused. Several jobs are done in order, and if one is
  refused the book stays as it was.
- Each job adds one entry to the log, which names its part or kind and says who did it and when, and
  when a dated test was measured. Earlier entries never change. The wording, and each part's history,
  are only tested.
- A dismantling loses the glued parts of each module that's broken open, returns the rest to stock,
  and moves nothing else. Its report and its preview list every part that goes back or is lost,
  and no other.

**Failures.**

- A failing reading fails its part and the assemblies around it, unless it's void or a later one
  overrides it. A retest changes no other part's grade.
- The preview of a retest lists exactly that part and those assemblies, and shows them all as failed
  if a failing reading would count. Any other grades that it shows are only tested.
- The lists of what fails with a part, what would be lost with the glue and what can be unbolted
  each have every such part and no other.
- So does the rest of its batch, which is the parts of its kind whose batch is the same but for the
  case of A to Z. The assemblies that those are fitted in are listed too, but not the supports under
  such a module.
- "Needs attention" has a failure for each part that fails on a reading of its own, if it's fitted or
  is an assembly still in use. Which measurements and assemblies it names is only tested.
- Here and below, a failed support is one whose latest reading of some measurement is past the limit,
  void or not. So its grade may be pending, but is never a pass.
- While a support is in use, only three things clear its failure: a pass of the same measurement that's
  no older, even a void one; deleting its record; or new criteria whose preview says so.

**The plan.** These are about the whole plan, as the page gets it.

- No part is promised twice, whether to a set, a waiting module or a position. No position is
  offered two modules, or one that it doesn't need.
- Each part that's promised is in stock, of the right kind and good enough for its ring, or is a
  pending module whose valid readings are. Only a module that has passed is ready to mount, and
  never on a failed support.
- A set is four different sensors within the voltage limit. What's held for a module fills exactly
  its empty slots, and new sensors keep all four within the limit.
- A ring's four counts add up to its positions. Those counted as mounted are exactly the ones that
  need no module, and those that are short are the rest, less the modules and sets that the plan
  has for them.
- The best grades are saved for the inner rings:
  - While a ring is short, no sensor that's good enough for it goes further out or into a spare. The
    outer ring gets grade A sensors only as a whole set.
  - Each position that's matched or short gets the lowest grade of boards that will do, of those
    that the same ring and the ones further in have left. It goes without only if none is left.
  - A position that needs a module goes without a tested one only if each that would do has gone to
    the same ring or one further in. Otherwise it gets the lowest grade that's left.
  - That a set or a repair uses its ring's own grade of sensor before it borrows is only tested.
- A failed support keeps no module from a sound one in the same ring, and no module that a position
  could use is left off the list.
- No set is overlooked: the sensors that aren't promised have no four of one grade that match. With
  mixed grades, the matcher finds a set whenever there's one among the sensors that it's given, but
  which ones it's given is only tested.

**Choosing a part for a slot.**

- The list has each part in stock that has passed and is of the slot's kind, once, and no other.
- Each warning is given exactly when it applies. What's held for the slot comes first, and then the
  suitable parts, by lowest grade and then closest voltage.
- The "Best match" is the first with no warning. A failed support never has one, and any other slot
  does whenever there's such a part. It's good enough for the ring, is within the voltage limit of
  the module's other sensors, and isn't held for another module. The grade that an unmounted module
  calls for is only tested.

**Pasted rows.**

- The dialog's list has exactly the measurements whose grade a row would raise, of those that the part
  has had before. A row can lower a grade or change a voltage without being listed.
- Saving the rows makes no such raise unless it was agreed to, even if another tab has saved since.
- That the dialog draws the list, and passes it on as agreed only once it's ticked, is only tested.

**Restoring.**

- The question's list has each glued, lost or scrapped part that the backup has in stock, once, and no
  other. So it leaves out a lost part that the backup still has in a module.
- Unless the example is showing, a backup is restored only if the list that was agreed to is still
  right for the newest saved register.
- That the question shows this list and passes it on, the count of missing log entries, and whether the
  criteria differ, are only tested.

**Saving.** The page saves in only three ways: it does jobs, changes a setting, or swaps in another
register, as a backup or a fresh start does. It's proved that it asks before each swap, that doing
jobs changes the book by those jobs alone, and that no job changes a register that can't be read.
Nor is a job done once a part that its dialog names is no longer the same one, though telling a part
from a later one with its serial, and that each dialog names its part, are only tested.
The proof stops at the short functions in workshop.stet that turn the result into text and hand it
to the browser, which are tested.

## What's checked at run time

A saved register or a backup is read only if each slot and the part in it agree, so no part is in
two slots. Its criteria have to keep their rules too, and each reading has to be of one of its kind's
measurements. Its history can't be checked, so a file that's edited by hand could free a glued part.
If what was saved can't be read, the page shows the example and offers the text as a download, which
is also what a backup then gives. Jobs are refused until you agree to replace it.

## What's only tested

- That parts are held for a module whenever stock can complete it, and which ones.
- Which of a ring's positions is served first, apart from sound supports before failed ones.
- That picking one grade's sets in turn makes as many as there can be, and a spare's boards.
- That two tabs can't use the same part, and that a dialog stops when another tab changes its part.
  A browser has no lock on its storage, so if two tabs save within a few milliseconds, one job may
  be lost.
- What a scan and Enter do in each dialog, wherever the focus is.
- That a deleted part's dialog closes, and that a restore which doesn't take says so.
- The other findings, the count of finished positions, reading pasted rows and their headings, and
  that a backup reads back, including one from before there were criteria or times.
- Everything that the screens show, and that each button asks for the right job, in Chromium and in
  Stet's simulated browser.

## The code

site/src/rules has the rules, with no vars or views. Start at register.stet. job_rules.stet and
plan_rules.stet say what a job and a plan have to get right, and are used only by claims.
planner.stet makes the plan from the stock in shelf.stet. intake.stet and restoring.stet say what
pasted rows and a backup would undo. criteria.stet has the measurements, drafts.stet reads them from
the form, and revising.stet previews and makes a change. site/src/workshop.stet has the saved
register, and site/src/views has the screens, with scanning.stet for a scanner's keys.

The page uses Stet's look, data tables, pagination, dialogs, toasts, tooltips, popover, combobox,
file button and icons. These parts might have fitted, and were left out:

- **tree_view,** since an assembly is six fixed slots, whose buttons have to show without a hover.
- **zoomable,** since a disc fits the window, and a click on it opens that part at full size.
- **A data table** for the criteria, since each is drawn as a scale and edited in a form.
- **undo,** for the reason above.
- **SearchableSelect** in the build dialog, since a plain select shows the sensors in order of
  voltage.
