# Reviews

## January 8, 2027, of 9f57dff

I drove the built page in Chromium, with real clicks and keys. I tried a turn's time (half typed, years 1000 to 9999, six zones, clock changes, a phone), two tabs, double clicks, late jars, odd numbers and names, thresholds in both units, printing, damaged saves and full storage. On 1,500 generated rows, the suspects, lamps, questions, remedies, orders and amounts all matched a separate model of README.md's rules, which took only the key's tables from the code. In a nearly full yard, an answer took a second. I tried no other browser.

Each case starts on a blank Row 1 at 9:00 AM on March 1, 2027, with the usual thresholds.

### Bugs, worst first

**1. An undo that another tab has overtaken removes a turn that it didn't ask about.**

- Input: Squeeze Streams. At 3:00 PM, record a turn for 11:30 AM. In tab A, press Undo the last turn, and leave its question open. In tab B, correct the time: undo the turn, and record it for 10:15 AM. In tab A, which still asks about the turn of 11:30 AM, press Undo it.
- Right: it's refused, and the 10:15 AM turn stays. README.md says that an undo that another tab has overtaken is refused.
- Seen: the 10:15 AM turn is gone in both tabs, with no message. Its time is lost, and the answers from before it count as today's again.

**2. A finding dates what was observed before a turn as after it, once a jar has been read.**

- Input: take the sample for the Sealed jar. On March 2 at 8:00 AM, record a turn for March 1 at 2:00 PM, and read the jar as Ammonia (the ticket's case 5). Open that round's finding.
- Right: When is Mar 1, 9:00 AM, or else the sheet says that the later time is only the jar's reading. README.md says that a jar's result goes by its sample, and SPEC.md that observations from before a turn never mix with later ones.
- Seen: "This is the row as it was before the turn of Mar 1, 2027, 2:00 PM", and below it "When: Mar 2, 2027, 8:00 AM". The sample's time is nowhere on the sheet. Reading sample Row 4's jar does the same: When runs to 18 hours after its turn.

**3. A half-typed time is accepted by the dialog's button, though Enter refuses it.**

- Input: on March 12 at 3:00 PM, open Record a turn, and type just the 0 of "09" in the day, so that the field shows 03/00/2027. Click It's been turned anyway.
- Right: "Enter the whole date and time", as Enter gives for the same field. The ticket and README.md both say that a half-typed time is refused.
- Seen: the dialog closes, and the turn is dated March 1, which was never typed. Likewise a lone 0 gives January in the month, and 12:00 PM in the hour. It takes real key presses, in Chromium.

### For the owner to decide

These follow README.md, but could hurt.

- **Should a stretch go to the curing pile while Smoldering isn't ruled out there?** Texture Dark crumbs, Smell Earthy and Height 3 give "Move 0–40 m to the curing pile", with the core unprobed. The caution is on the sheet, but this order has no job to probe first, and says that it overrules the steps below.
- **Should the row's card carry the caution?** With Core 79.9, Overheating leading and every fragile clue in, the card has a dark lamp and says "Turn it". The readout, once the row is picked, says that Smoldering hasn't been ruled out.
- **Should an answer that's typed in late bar a turn's true time?** Enter Core 45, and mend it to 46 at 2:00 PM. A turn for 11:30 AM is then refused. Doing as the dialog says, by withdrawing it and entering it again after the turn, would put a reading from before the turn among the later ones.
- **Should a turn's time be correctable once the row has been keyed again?** Record a turn with the year mistyped as 2026, which is accepted, and then answer Smell. Undo the last turn disappears, with no word of why. It comes back only when every newer observation is withdrawn.
- **Should correcting a time be able to lift a fire warning?** Record a turn with the core at its fire threshold, and then raise that threshold. The lamp stays red. Undo the turn and record it again: the filed round now leads with Overheating, and the lamp is amber with no new Core reading. The undo's question doesn't mention thresholds.
- **Should the page warn before the yard is full?** Ended rounds count towards the limit, and only removing a row frees them. With 15 answers or so each, 3,720 stretches nearly filled it. Once it's full the page says that it couldn't save, but shows new answers and turns as usual, and a reload drops them.
