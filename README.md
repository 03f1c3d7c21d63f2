# Windrow Fault Key

A web page that works out what is wrong with a compost windrow, a question at a time, and collects the fragile evidence before the row is turned. It knows 21 suspects and 19 observations. It has no server, and keeps the yard in your browser.

It's written in Stet, whose pages are experimental. The key is rules of thumb that no agronomist has reviewed, and it doesn't replace a yard's fire plan.

One round's answers can't show whether a row ever got hot. So the key finds **Cooling down** both for a sound row that's past its hot spell and for one that stalled at lukewarm, and the remedy sends you to the temperature log to tell which. It covers only a lukewarm core, so Low nitrogen can still lead for a sound row that has gone cold without maturing, though it gets no remedy without a telltale sign.

## Limits

- **Amounts are estimates.** They take a stretch to hold its length times its Height squared, whatever its real shape.
- **A dismissed suspect is never treated,** even if one of its telltale signs was seen. So where one fault's sign rules out another that's really there, key the row again after the turn. Only "Do not turn it" is given regardless, on a sign of fire.
- **The lamp doesn't wait for clues that could only contradict the finding.** It goes out when no clue left could tell the standing suspects apart. If a jar then dismisses them all, the rest may be lost.
- **The caution about Smoldering is only for the open round,** and isn't on a row's card or an old sheet. A turn doesn't carry it, or a tie with Smoldering. The order to move a stretch to the curing pile has no job to probe first.
- **Short of a sign of fire, one answer can dismiss Smoldering.**
- **An undone round is judged afresh,** by its answers and today's thresholds, so its warning may go.
- **After two blank stretches are joined, one Core reading serves** to lift a carried warning.
- **A turn's time can't be earlier than an observation's entry,** even if you made the observation before the turn. Nor can it be corrected once the row is keyed again.
- **Names that differ only in spacing are accepted,** and the sample rows aren't marked as samples.
- **There is no backup, and nothing warns before the yard is full.** The yard is only in this browser, which holds a few thousand keyed stretches. One that can't be read is set aside at the next save, and the page has no way to bring it back.

## Using it

1. **Pick a row** on the panel, and answer or skip what the key asks. The key names the row and the stretch that your answer goes to. Each tab has its own pick, and keeps it through a reload. A new tab starts on the first row, and so does one whose row is removed. The notebook lets you answer out of turn, or change or withdraw an answer.
2. **Watch the suspects.** A telltale sign earns 3 points and a typical one earns 1. Open a suspect for its reasons and its remedy, or **Compare** two.
3. **Mind the amber lamp.** It's lit while turning would lose a useful clue anywhere in the row. For a jar test, taking the sample is enough. A red lamp means don't turn at all: a stretch shows signs of fire, Smoldering leads it, or the row was turned under a warning and its core hasn't been probed since. Short of that, a caution names any stretch where Smoldering still stands on a point.
4. **Print the Finding,** which begins with the driver's work order, and **Record a turn** once the machine has been through, saying when that was.

**Split** a row to key its stretches apart. **Thresholds** has the yard's own figures, and switches to Fahrenheit and feet. To clear away a sample row, use **Edit**.

    stet run --watch    # serves the page, with Node 22.15 or later
    stet test           # some tests need Chromium, and --scripts also kills one
    stet prove
    stet release        # writes the site to site/dist

## Remedies and the work order

A *fault* is any suspect but Smoldering, Still starting, Working well, Cooling down and Simply mature. It *shows* where it stands and has a telltale sign. A stretch is treated for every fault that shows, by points and then in the tiles' order, with three exceptions:

- If a suspect that's no fault leads it alone, it gets only that suspect's remedy, once a telltale sign has shown. "Do not turn it" waits for none.
- If Smoldering shares its lead with at least a point, it gets no remedy.
- A red lamp withholds every remedy but "Do not turn it".

The open round's finding has one work order for the whole row, which overrules the steps below it. Its heading, which is also on the row's card, is the first that applies:

1. "Do not turn it", under a red lamp.
2. "No order yet", if Smoldering shares a stretch's lead with at least a point.
3. "Rebuild it", then "Amend it, then turn it", then "Turn it", if any remedy given says so.
4. "No order yet", if any stretch has no remedy.
5. "Turn it on schedule", if any remedy given says so.
6. "It needs no turning now".

Under 1, 2 and 4 it gives only the reason. Under 3 and 5 it begins with what comes first: probing the cautioned stretches, collecting the clues, moving what's Simply mature to the curing pile, and waiting for a mild day if a stretch is Chilled. It says not to wait for that if a stretch is Overheating, or the order is to rebuild. Under 3, 5 and 6 each stretch has a line, with what it's treated for, the telltale answers, and what to add there. Under 6, the line of a stretch that's treated as Simply mature says to move it to the curing pile. Last, it says to turn again daily for Soured, or else every other day for Waterlogged.

Where a remedy gives parts, the line gives whole m³ or yd³, rounded once with halves up, and never 0. What Compacted and Excess nitrogen add counts towards Waterlogged's amount on that stretch. Without the stretch's Height, the line gives the parts, and asks for it.

## The time of a turn

**Record a turn** asks when it was done, to the minute, in the browser's time zone. It opens on the present, and if you leave that alone, the turn is dated when you confirm it. That's the turn's time wherever one is shown. To correct it, undo the turn and record it again.

A time that you give is refused, and the dialog stays open and says why, if it:

- is blank or half typed, or is one that the clocks skipped;
- is in the future;
- isn't later than the row's previous turn; or
- is earlier than an answer or a jar's sample that the turn would file, since observations from before a turn never mix with later ones. The dialog names them. Withdraw them, record the turn, and enter them again.

**The round is filed with the thresholds that are in force when you record the turn,** whatever time you give.

## The rules that it keeps

These are proved of the reasoning in site/src/rules, for all answers and thresholds. That the page shows its results rightly, and saves them, is only tested.

A suspect *stands* until an answer dismisses it. A *fragile* clue is one that turning wipes out, and a *telling* one is worth asking for, as "Where the brief was silent" sets out. A *round* is the time between two turns of a row, and the *open* round is the one since its last turn.

### Suspects

- **Order doesn't matter.** The same answers give the same suspects.
- **Skipping eliminates nothing,** and every suspect stands at first. Answering other questions never brings a skipped one back.
- **A dismissed suspect names exactly the answers that rule it out.** Withdrawing one brings it back, unless it also names another.
- **The leader is the standing suspect that has more points than any other.** The key names it from the first answer on, unless there's a sign of fire. It's called identified just when no other stands and it has a telltale sign. A tie names exactly those that share the top, and "No single fault fits" means that none stands.
- **Points are 3 for a telltale sign and 1 for a typical one.** Only a dismissed suspect is dark, and of two that stand, the one with fewer points is never the brighter. A leader is brighter than all the rest.
- **Compare opens on the two best suspects,** by fewest answers against and then by points.
- **Cooling down is never found beside another suspect's telltale sign,** apart from Dark crumbs. It's also dismissed by a core that isn't lukewarm, and by any other answer that dismisses Working well, but by nothing else. So it stands for a sound, lukewarm row.
- **Winter doesn't hide Overheating.** No answer about crust, seepage, vapor, edge or weather dismisses it, short of a sign of fire.
- **A measurement falls in the highest band whose threshold it has reached.**

### Remedies

- **A stretch is given just the remedies described above, in that order.** Apart from "Do not turn it", none is given unless its suspect stands and has a telltale sign. While a leader has no such sign, the key names exactly the unanswered observations that could show one, unless the lamp is red.
- **No stretch is treated for opposite faults:** Too dry and Waterlogged, or Low and Excess nitrogen.
- **The work order's heading, jobs and lines are those described above.** So are its parts, and an amount is the nearest whole number to its exact value, and at least 1. Putting them in order on the sheet, and into words, is only tested.
- **The work order adds nothing to a stretch without a telltale sign,** seen there since the last turn, of a suspect that stands. After a join, the observed side's answers count for the whole stretch.
- **The work order never sends the machine in** under a red lamp, or while Smoldering shares a lead with at least a point.

### Questions and the amber lamp

- **The key asks for the easiest telling clue** that wasn't skipped and isn't barred by a warning, and goes on until there are none. So digging and jars come last. Unless there's a sign of fire, it never ends without asking for the core's temperature.
- **The lamp is never out** while turning would lose a telling clue, or any clue on which two standing suspects differ. A skipped clue still counts. No other clue lights it.
- **The lamp warns in time.** No later answer, not even a jar's, makes the key want a fragile clue that the lamp hadn't counted. That doesn't cover answers that leave no suspect standing, a changed or withdrawn answer, a discarded jar, or new thresholds.

### Fire and the red lamp

- **A sign of fire outranks everything.** A burnt smell, smoke, charring, or a core or an edge at its fire threshold always raises the fire warning, gives that stretch "Do not turn it", and stops the questions in the whole row.
- **The key never asks you to reach or dig into a row whose lamp is red.** During a fire it asks nothing, and offers no clue to collect. Under any other red lamp it leaves out just Squeeze, Texture, pH, Inside, Base and the jar samples. That doesn't count as skipping them.
- **"Do not turn it" goes for the whole row.** While that's any stretch's remedy, the lamp is red, and no stretch is given another remedy. The lamp is red just for a sign of fire, for Smoldering in the lead, or for a warning that's carried over a turn, and it gives the first of those that applies.
- **Recording a turn never clears a red lamp.** The warning is carried over, and other remedies are withheld, until every stretch has a new Core reading.
- **No jar lifts a warning that the row was turned under.** Only the Core readings do, or undoing the turn. That round's suspects still follow its jars, but its finding has no remedy except "Do not turn it". After a turn under any other lamp, a late jar can raise a warning, which lasts only while that round's answers raise it, unless the row is turned under it.
- **A row that an earlier build saved opens with a carried warning just if it had one.** Which of those a jar can still lift is only tested, and so is that the page reads every row this way.
- **Joining stretches never clears a red lamp.** One that awaits its Core reading under a carried warning can't be joined to one that has a reading.
- **While Smoldering stands with at least a point, Record a turn isn't highlighted.** If the lamp isn't red, the caution names exactly those stretches. The lamp can still be out.

### Turns, stretches and rows

- **A turn files every observation, and carries none over.** An answer or a jar's sample changes only its own question, in the stretch and the round that it's for.
- **A turn gets the time that you give,** or else the time when it's recorded. A given time is refused just if it's in the future, isn't later than the row's previous turn, or is before the minute of an answer or a sample that the turn would file. For a jar, that's when it was filled, and not when it was read. A refused turn changes nothing.
- **An ended round keeps its turn's time and lamp, and the thresholds that were in force when that was recorded,** and is diagnosed by those thresholds. A jar that was filled in it can still be read, and none of its other answers can change.
- **A finding's When runs from its earliest observation to its latest.** A jar's result is dated by its sample, however late it's read, and a jar that's unread doesn't count.
- **Undoing a turn brings back that round as it's filed,** and leaves the earlier turns alone. It's refused if there's no turn, or anything has been observed since, and otherwise only by the next two rules.
- **A turn or an undo that another tab has overtaken is refused,** with the true reason. That's where the row has been removed, or has more or fewer turns than when you were asked.
- **An undo removes only the turn that it names.** It's refused if that turn has been undone and recorded again, even for the same time. That it names the turn in its question is only tested.
- **A row keeps its length, and its stretches have no gap or overlap.** A split leaves the answers on the side that was chosen, and the other side blank. A join loses no observation, and is refused just if both sides have some, or if only one has been probed since a turn under a warning. Neither touches another stretch.
- **An answer, a turn, an undo, a split or a join reaches only its own row,** and changes nothing if it's refused. Adding, renaming or removing a row leaves the others alone, and no row's id is used twice.
- **Saving thresholds, units, a name or contents changes just those that were edited.** That the forms report their edits rightly is only tested.

It's also proved, given Stet's model of a page, that the page asks before it records or undoes a turn, or removes a row. That claim doesn't show that it asked about the same row or turn, or that Record a turn takes only its own button or Enter for a yes. Nor would it stop code that replaced the whole saved yard, of which there's none.

### Where the proofs stop

- They take the tables in key/ as given: what speaks for and against each suspect, how easy and how fragile each clue is, and the remedies, with what they add. The exceptions are the rules above on fire, Cooling down and Overheating, those on opposite faults and on parts, and that only Smoldering's remedy is "Do not turn it".
- They cover calls that return, and don't show that nothing panics. A saved yard that's edited by hand to hold an absurd threshold does make Thresholds panic.
- They don't cover the screens: what's drawn, how what you type is read, or which row and stretch a button acts on.

### Checked at run time

- Thresholds have to rise, which is checked when they're set and when they're read.
- A saved yard is checked as it's read, for its rows' ids, lengths and stretches, and that each answer is under its own question. If it fails, the page says so, and shows an older copy if it has one, or else the sample rows.

### Only tested

- That the controls pass the rules the right row, round and stretch, and that each kind of change reaches its own rule. Two tabs take random steps on two rows, and are read back against a plain model.
- That an answer goes to the row and the stretch that the key names, and that a reload changes neither. Two tabs pick, answer and reload at random, against a plain model. A browser that lets the page save nothing still forgets the pick.
- Saving, in one tab or two and through a killed browser, and that an earlier build's yard is carried over. A browser has no lock, so if two tabs save within a few milliseconds, one change may be lost.
- Reading a turn's time from its field: the time zone, refusing one that's blank, half typed or skipped by the clocks, and telling whether it was left alone. So is the reason that's given for a refusal.
- All that the page draws and prints. That includes the work order's reasons, its asking for a Height, and that three stretches of nine faults each, the most that can show, fit the first page of A4 or Letter.
- That the views heed the warning and the yard's own thresholds: the panel, the readout, the key, Compare, the findings, the suspects' pages and Record a turn. So is where the caution shows, and that the fire service is called just when a sign of fire has shown.
- How a question's strength is scored. That the strongest of several equally easy ones comes first is proved.
- What a comparison lists, the order of the nearest misses, the thresholds form, and reading and showing units.
- That a textbook case of each suspect is keyed to it, and that a sound row, hot or lukewarm, is left to its schedule. No test can say that the key is true to real compost.

## Where the brief was silent

- If several answers each rule a suspect out, it names them all, and returns when the last is withdrawn. Anything else would make their order matter.
- A clue is *telling* if it separates suspects that are under 5 points behind the leader, confirms a lone leader, or could dismiss a long shot without a meter, a spade or a jar. The core's temperature always is, and so is every clue when nothing fits. None is once it's answered or in a jar, or on a stretch that shows a sign of fire. The lamp is more cautious, so it can be lit after the last question, and the key then lists what's left.
- A lukewarm core is Cooling down's telltale sign, so it can lead on that answer alone. Its typical signs are Working well's, apart from even steam and a warm edge.
- The questions and the headline look for one fault in each stretch. If none fits, the key says so and names the nearest.
- What a warning bars from the key has no Observe button in Compare either. The notebook takes its answer, but says not to go to the row for it. A jar that's already filled can be read under any lamp.
- A turn is of the whole row, and clears even the answers that outlast it, such as age. An amber or red lamp warns, but doesn't stop a turn from being recorded.
- While a row must not be turned, other remedies are withheld from the suspects' pages too, and from its ended rounds' findings, which carry the warning. A round that ended under a warning keeps only "Do not turn it", and has no remedy if the warning was a carried one, or if a jar has since taken the lead from Smoldering.
- Earlier builds didn't save a turn's lamp. Such a round counts as turned under a warning if it leaves one, unless that takes a jar's result that was last entered after the turn. If the turn's time was given, or the warning was carried into that round, there's no telling, so it counts. A warning that a jar had already lifted stays lifted.
- Under a carried warning, a stretch's own small lamp is red until that stretch has a Core reading.
- Short of a red lamp, the advice for a stretch that has a leader or a remedy says to probe for hot spots whenever Smoldering stands there, even on no point, and even while its remedy waits for a telltale sign.
- A leader without a telltale sign still names what could show one, even while a fault behind it is treated.
- The work order overrules the steps only where they differ, so the rest still hold. Its order to probe says to stop if a spot reaches the fire threshold.
- A stretch's line has all that its remedies add, including water, covers and beds. Only loads that are given in parts have an amount.
- Without a Height, Waterlogged beside Compacted is given as one part to twelve, which is what's left of its one to three. A Height of 0 gives an amount of 1.
- An order with more than six treatments is printed closer, to fit the page.
- A probed stretch that's split after a turn under a warning can't be joined again, unless its Core reading is withdrawn first. If two stretches both have observations, a refused join gives that as its reason.
- What could confirm a leader includes a skipped clue and an unread jar. An ended round's finding names what was unanswered in that round, though only its jars can still be read.
- A suspect's own page gives its remedy without a telltale sign. Smoldering's page, like the key and the findings, says to call the fire service only if the row shows a sign of fire.
- A time that's left alone is never refused, even if the clock has been set back to before the previous turn. One that's changed and then changed back counts as given.
- An observation in the same minute as the time that's given counts as before the turn. A year of under four digits is half typed, and so is a lone 0 for a day, a month or a 12-hour clock's hour. The browser fills that in when you leave it, and a press that begins after it's shown takes it. A time that the clocks showed twice is taken as the first.
- New thresholds apply to open rounds. An ended round keeps those that it was filed with.
- Undoing a turn drops any splits, joins and skips made since, which it warns of first.
- If two tabs edit the same field, the later save wins. Thresholds that clash with another tab's are refused.
- A reading is banded by its exact value, and shown to a tenth. So 3.9 ft reads "1.2 m, low" after a change of units, though Usual begins at 1.2 m.
- After a join, the observed side's answers stand for the whole stretch.
- A row's length is fixed once it's added.

## The code

In site/src, key/ is the knowledge: questions, signs, suspects and remedies. rules/ is the reasoning, with no vars or views, and its promises.stet states the rules about answers. Its work_order.stet settles the driver's order. state.stet saves the yard and each tab's pick, local_time.stet reads a turn's time, and views/ draws it.

The page uses Stet's look, icons, dialogs, toasts, tooltips and data table. It leaves out a few parts that might have fitted:

- widgets/dialog's `confirm`, for Record a turn alone, since it has no room for a field.
- extra/undo, since answers are withdrawn one by one in any order, and a general undo would step back across a turn.
- widgets/range_slider, since a gauge has up to four thresholds, which need exact figures.
- widgets/tabs, for rows and stretches, since those are drawings of differing widths, with Join buttons between the stretches.
- widgets/shortcuts, since a stray key shouldn't record an observation.
