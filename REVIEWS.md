# Reviews

## January 8, 2027, of 9f57dff

I drove the built page in Chromium, with real clicks and keys. I tried a turn's time (half typed, years 1000 to 9999, six zones, clock changes, a phone), two tabs, double clicks, late jars, odd numbers and names, thresholds in both units, printing, damaged saves and full storage. On 1,500 generated rows, the suspects, lamps, questions, remedies, orders and amounts all matched a separate model of README.md's rules, which took only the key's tables from the code. In a nearly full yard, an answer took a second. I tried no other browser.

Each case starts on a blank Row 1 at 9:00 AM on March 1, 2027, with the usual thresholds.

### Bugs, worst first

**1. An undo that another tab has overtaken removes a turn that it didn't ask about.**

- Input: Squeeze Streams. At 3:00 PM, record a turn for 11:30 AM. In tab A, press Undo the last turn, and leave its question open. In tab B, correct the time: undo the turn, and record it for 10:15 AM. In tab A, which still asks about the turn of 11:30 AM, press Undo it.
- Right: it's refused, and the 10:15 AM turn stays. README.md says that an undo that another tab has overtaken is refused.
- Seen: the 10:15 AM turn is gone in both tabs, with no message. Its time is lost, and the answers from before it count as today's again.

**2. A finding dates what was observed before a turn as after it, once a jar has been read.**

- Input: take the sample for the Sealed jar. On March 2 at 8:00 AM, record a turn for March 1 at 2:00 PM, and read the jar as Ammonia (the ticket's case 5). Open that round's finding.
- Right: When is Mar 1, 9:00 AM, or else the sheet says that the later time is only the jar's reading. README.md says that a jar's result goes by its sample, and SPEC.md that observations from before a turn never mix with later ones.
- Seen: "This is the row as it was before the turn of Mar 1, 2027, 2:00 PM", and below it "When: Mar 2, 2027, 8:00 AM". The sample's time is nowhere on the sheet. Reading sample Row 4's jar does the same: When runs to 18 hours after its turn.

**3. A half-typed time is accepted by the dialog's button, though Enter refuses it.**

- Input: on March 12 at 3:00 PM, open Record a turn, and type just the 0 of "09" in the day, so that the field shows 03/00/2027. Click It's been turned anyway.
- Right: "Enter the whole date and time", as Enter gives for the same field. The ticket and README.md both say that a half-typed time is refused.
- Seen: the dialog closes, and the turn is dated March 1, which was never typed. Likewise a lone 0 gives January in the month, and 12:00 PM in the hour. It takes real key presses, in Chromium.

### For the owner to decide

These follow README.md, but could hurt.

- **Should a stretch go to the curing pile while Smoldering isn't ruled out there?** Texture Dark crumbs, Smell Earthy and Height 3 give "Move 0–40 m to the curing pile", with the core unprobed. The caution is on the sheet, but this order has no job to probe first, and says that it overrules the steps below.
- **Should the row's card carry the caution?** With Core 79.9, Overheating leading and every fragile clue in, the card has a dark lamp and says "Turn it". The readout, once the row is picked, says that Smoldering hasn't been ruled out.
- **Should an answer that's typed in late bar a turn's true time?** Enter Core 45, and mend it to 46 at 2:00 PM. A turn for 11:30 AM is then refused. Doing as the dialog says, by withdrawing it and entering it again after the turn, would put a reading from before the turn among the later ones.
- **Should a turn's time be correctable once the row has been keyed again?** Record a turn with the year mistyped as 2026, which is accepted, and then answer Smell. Undo the last turn disappears, with no word of why. It comes back only when every newer observation is withdrawn.
- **Should correcting a time be able to lift a fire warning?** Record a turn with the core at its fire threshold, and then raise that threshold. The lamp stays red. Undo the turn and record it again: the filed round now leads with Overheating, and the lamp is amber with no new Core reading. The undo's question doesn't mention thresholds.
- **Should the page warn before the yard is full?** Ended rounds count towards the limit, and only removing a row frees them. With 15 answers or so each, 3,720 stretches nearly filled it. Once it's full the page says that it couldn't save, but shows new answers and turns as usual, and a reload drops them.

## January 8, 2027, second review, of a5b5fc9

The code is as it was for the first review, so bugs 1 to 3 are still open, and the numbers go on from there.

I drove the built page in Chromium, where that review hadn't looked. I tried reloads, the Back button, a frozen tab, blocked and cleared storage, a browser killed 0.3 seconds after a turn, six locales, a change of zone with the page open, look-alike names, small and sideways phones, and a row of 700 turns or 30 stretches. In about 1,450 random presses, each repeated as a double click, a double tap or a held Enter, no repeat changed the saved yard. Compare matched the key's tables for all 420 pairs. I also tried the gaps that README.md names. I tried no other browser, and no real phone.

Each case starts on a first visit, with the usual thresholds.

### Bugs, worst first

**4. A reload switches the key to the first row with no sign of it, so the next answer is filed on the wrong row.**

- Input: add a row named North, which is then picked. Scroll until the key's question is at the top of the screen, as on a phone you must. Reload, and answer Burnt.
- Right: the answer goes to North, or else the screen shows that another row is now being keyed. No page promises that the pick is kept, but an answer belongs to the row that he picked.
- Seen: the page comes back scrolled to the key, with the very same words on the screen, and no row's name among them. It answers "This row shows signs of fire", but it's Row 1 that gets the red lamp and "Do not turn it". North stays "Not keyed yet". It's the same at 390, 412 and 1280 pixels wide. A stretch is lost in the same way: a reload on Row 3's 25–60 m also lands on Row 1.

**5. Two rows can have names that look and print the same.**

- Input: add a row named `Row  2`, with two spaces.
- Right: "Another row has that name", as it says with one space. The finding's name is all that tells the driver which row to turn.
- Seen: it's accepted. The panel has two cards that read "Row 2", and the new row's sheet is headed "Finding for Row 2".

### For the owner to decide

These follow README.md, but could hurt. Each is on Row 1, unless it names another.

- **Should a late jar lift a fire warning with no Core reading?** Take the Sealed jar's sample, answer Streams, Steam vents, Core 79 and Edge 79, and record a turn under the red lamp. Read the jar as Ammonia, in a dialog that says it "has no say in today's suspects". The lamp turns amber, with no caution, though Smoldering still has its 3 points in that round. Smell Ammonia then gives "Amend it, then turn it".
- **Should a turn clear a tie with Smoldering?** Steam vents and Edge 79 give "No order yet", and the caution. Record a turn, and both are gone with nothing probed. Hard cap alone then gives "Turn it". Only a red lamp is carried over.
- **Should one answer rule out Smoldering, a degree short of fire?** With Steam vents, Core 79, Edge 79 and Height 3, Worms dismisses both Smoldering and Overheating. The order is "Rebuild it", with no caution, and probing is only in the steps that it overrules. With Steam vents, Edge 79 and Core 60, the sheet says "Nothing is wrong", and "Turn it on schedule".
- **Should an old finding carry today's caution?** Answer Hard cap and Core 45, record a turn, and answer Steam vents and Edge 79. The row has "No order yet", since Smoldering shares the lead. The ended round's sheet still prints "Turn it", with lines to sign and no warning. It would carry one under a red lamp.
- **Should a join shrink the probing that a fire calls for?** Split the row, enter Core 95 at 0–20 m, and record a turn. Join the two blank stretches. One Core reading now lifts the warning, and nothing says to take it where the fire was.
- **Should the sample rows be marked as samples?** They have a real yard's names, and dates from the last day. Row 2 prints a work order on answers "observed" an hour ago, and Row 4 lists a turn that could be copied into the turning log. They also come back without a word if the browser's data is cleared, in place of the real yard, which has no backup.
