# Reviews

## 8 January 2027, of 0864ac0

I read the code, and tried the built page in Chromium:

- Readings typed and pasted with commas, exponents, huge values, headings and a repeated serial.
- Times around changes of the clocks, half-typed and very old ones, and a wrong clock.
- Late tests of modules and supports, optional measurements, and odd batch names in the filter.
- A backup cut short, restoring an old one and getting the new one back, an earlier page's register,
  full storage, and two tabs after the same part.
- 4,930 parts, on which the slowest step took about 4 s.

I found one bug, which is small and loses nothing that's saved.

### Bug: with a two-digit year, "Save the test" does nothing and gives no reason

- **Input.** In an empty register, paste sensor `S1,0.5,300`. On its screen, choose "Record a test",
  enter 9 µA, and in "Measured at" type `01` `05` `27`, Tab, `09` `00` `A`. The field reads
  01/05/0027, 09:00 AM. Click "Save the test", or press Enter.
- **Right answer.** The test is saved, or else the dialog says why not. The ticket has the dialog give
  the reason for a time that it refuses, and has its preview show what saving would really give.
- **What it did.** The button is enabled, and the preview reads "S1 A → A" and "A later reading of
  Leakage current counts instead." Each click leaves the dialog open and records nothing. The field
  gets a red border, but there's no message, and the preview stays as if the time were fine.
  Years 0207 and 0999 do the same, 1000 is saved, and correcting the year to 2027 lets it save.

### For the owner to decide

I saw each of these. README.md names or implies most of them, so I don't count them as bugs. The ones
that can hide a failure come first.

1. **A module's failure is void if its build was typed in late.** Enter M-001's build on the 8th, and
   then 1500 e⁻ measured on the 6th. The dialog warns that it's void. M-001 is then pending, "Needs
   a retest, since its parts have changed", and counts as built for the inner ring. Paper results
   are the ticket's own case. Should builds and repairs have a time too?
2. **A void failure of an optional measurement never has to be retaken.** Give modules an optional Bow,
   and fail M-001 on it. Replace its power board, retest Noise alone, and it's grade A in the inner
   ring, with nothing in "Needs attention". A support in that case stays listed as failing, while its
   screen says "Grade A on its latest readings" and the disc shows it as A.
3. **A pasted row of headings is skipped unread.** With sensors measured on Leakage current and then Bow
   (limits 10, 20 and 30), paste `Serial,Bow,Leakage current (µA),Operating voltage (V)` above
   `S2,0.5,9,300`. The sheet says 9 µA, but S2 is saved as grade A at 0.5 µA, with no warning. A list
   of serials that's headed `ID` registers a part named ID.
4. **One stamp from a wrong clock spoils dates until that time comes.** A sensor passes under a clock
   that says 2028, and again on 5 January 2027 once the clock is right. A failure dated the 7th is then
   listed before both, and it stays grade A. Likewise a module that was built under that clock has
   every dated test saved as void. The dialog warns each time, but a stamp can't be corrected.
5. **A restore's question names only what returns to stock.** Back up, fail loose sensor A5, dismantle
   M-001, and restore. A5 is grade A again, and the five parts that were lost with the glue are back
   in M-001. The question names M-001 alone, and "2 log entries".
6. **An old sheet changes a voltage without the tick.** S1 reads 0.5 µA at 300 V, and then 0.6 µA at
   350 V. Paste `S1,0.5,300` again, and it's at 300 V, which is what sets are matched by.
7. **A support's dated test can count although the dialog calls it void.** Mount a module on SUP-1 on
   the 8th. Enter 20 K measured on the 5th, and it counts as failed. Enter 4 K measured on the 6th, and
   that's cleared. Both previews say only "SUP-1 ? → ?" and "This test is void".
8. **Deleting a failed support clears its serial.** The page suggests SUP-001 again, and the new one is
   pending, with the old one's failure in its history.
9. **A mistyped year isn't questioned.** A test dated 1027 or 1927 is saved as the part's oldest.
10. **The plan can waste stock,** as Limits says. Its example gave the middle ring one set where two
    were possible, and an outer set got no boards while two sat idle for a ring with no sensors.
11. **Two tabs that save in the same millisecond lose one job,** and both say that it was done. At 20 ms
    apart, both were kept.

## 8 January 2027, a second look, of 3f84e53

The code is as it was for the review above, so its bug and its questions still stand. I tried the
built page in Chromium only, on what that review left out:

- A scanner's keys in the dialogs, double clicks, a repeated Enter, Back, odd addresses and serials,
  odd text in a note, and a 360 px screen.
- One bad reading beside a good one, and removing a middle measurement from the criteria form.
- Dialogs left open while another tab retests, deletes or registers a part, and a browser that's
  killed a second after a save.
- Backups that are reformatted, doubled, from a later version or chosen twice.
- About 450 random jobs on the example. The grades, previews and dismantling lists all agreed with
  a separate model, no part was in two slots, and no glued part came back.
- 8,260 parts with 1,560 positions to plan, and new criteria that fail a batch of 7,500 sensors.
  No step took more than about 7 s.

I found one bug, which needs two tabs and is unlikely to be met often.

### Bug: a deleted part's dialog comes back for the next part with that serial, and works or panics

- **Input.** In an empty register, paste sensor `X1`. In one tab, open X1 and choose "Scrap", but
  don't confirm. In a second tab, delete X1 and paste power board `X1,5`, which is how a part that was
  registered as the wrong kind is corrected. In the first tab, click "Scrap it".
- **Right answer.** The dialog stays shut, or can't be used. README.md says that a dialog on a part's
  screen "stops working if another tab does a job on that part".
- **What it did.** The dialog closed at the deletion, and opened again by itself when the new X1 was
  registered. It had no warning, and "Scrap it" wrote off the grade A power board for good.
- **The same steps can panic.** Paste module `X1`, and leave "Fit" open for its first sensor. In the
  second tab, delete X1 and paste sensor `X1,0.5,300`. The first tab says "Something went wrong."
  Nothing is lost, and its buttons still work.

### For the owner to decide

I saw each of these, and none is in the list above. The first two can't be undone.

1. **Scanning a sensor in "Replace" glues in a different one.** With matching sensors A5, A6 and A7 in
   stock, choose "Replace" for A1 in M-001, and scan A7, which types `A7` and Enter. The letters are
   ignored, and Enter confirms the "Best match". The log says "Replaced A1 with A5", so A5 can never
   return to stock, and A7 is still offered. Only "Find a serial" and "Register a part" say that they
   take a scanner, but a technician who uses one there is likely to use it here.
2. **Scanning a label in "Build a module" garbles the serial, and builds at once.** The dialog opens
   with the cursor after the suggested `M-001`. Scan `M-047`, and module `M-001M-047` is glued
   together. It can't be renamed, and can't be deleted without losing its five glued parts.
3. **A pasted retest with a mistyped serial hides a failure.** A1 is in a mounted module. Paste
   `A01,9,300`, and a new, loose sensor A01 fails. A1 stays grade A, and "Needs attention" is empty.
   The only sign is "1 new part" in the dialog's count, which doesn't name it.
4. **A module with mismatched sensors is suggested for the inner ring.** Retest one sensor of a spare
   grade A module at 500 V, where the others run at 300 V. "Needs attention" says that they're 200 V
   apart, but "Ready to mount" offers the module, and "Fit" calls it the "Best match". Neither dialog
   warns.
5. **Deleting a failed sensor lets an old sheet pass it.** Fail loose sensor A5, delete it, and paste
   `A5,0.5,300`. It's grade A with no tick, and the delete dialog didn't mention that it had tests.
   This is the sensor's side of item 8 above.
6. **The tick understates clearing a support's void failure.** Fail SUP-1 at 20 K, remove its module,
   and paste `SUP-1,4`. The dialog lists "pending to A", and doesn't say that it counts as failed.
7. **A backup leaves out the voltage limit.** Set it to 3 V, and restore the backup in another browser.
   Sets there are matched within 10 V, and the question doesn't say so.
8. **Work that's added to the example gets none of a restore's warnings,** as README.md says. Paste a
   real sensor into the example and restore a backup, and the question counts no missing log entries.
9. **Written-off parts still show a passing grade.** After M-001 is dismantled, "Find a serial" lists
   its lost sensors as A, just like those in stock. Their own screens say that they're written off.
10. **Escape closes the paste dialog without asking,** and its rows go, though a click outside is
    ignored so that a slip can't lose them.
