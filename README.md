# Windrow Fault Key

This web page helps a compost yard's foreman work out what is wrong with a windrow, a question at a time, and collect the fragile evidence before turning wipes it out. It knows 21 suspects and 19 observations, and ends with a work order for the machine's driver. It has no server, and keeps the yard in your browser.

The key is rules of thumb that no agronomist has reviewed, and it doesn't replace a yard's fire plan.

## Starting it

It's written in Stet, whose pages are experimental. With Node 22.15 or later, run this in the project's folder, and open the address that it prints:

    stet run --watch

`stet release` writes the site to site/dist, for any host of static files.

## Keying a row

This example runs as shown on a first visit, which has five sample rows.

1. Pick **Row 1** on the panel. The key names the row and the stretch that your answers go to, and asks what it smells of. Answer **Rotten eggs**, and the suspects brighten or dim.
2. You could go on answering or skipping its questions, but the notebook below lets you answer out of turn. There, answer Seepage with **Dark liquor** and Squeeze with **Streams**, and record **40** for Core and **1.5** for Height.
3. The row's card now says "Leading: Waterlogged". The lamp is amber, and says "11 useful clues would be lost by turning". A red lamp would mean that the row must not be turned at all.
4. Press **Finding** for the sheet to print. It begins with this work order:

   > **Amend it, then turn it**
   >
   > First: Collect the 11 clues that turning would lose.
   >
   > 0–40 m: Waterlogged (Seepage: Dark liquor; Squeeze: Streams). Add about 30 m³ of dry chips, straw or screening overs.
   >
   > Afterward: Turn the row again every other day.

5. Close the sheet. Once the machine has been through, press **Record a turn**, which asks when that was. Leave the time as it is, and press **It's been turned anyway**. Your answers are filed under Earlier turns, and the key starts afresh.

The notebook also changes or withdraws an answer. Open a suspect for its reasons and its remedy, or **Compare** two. **Split** a row to key its stretches apart, and use **Edit** to clear away a sample row. **Thresholds** has the yard's own figures, and switches to Fahrenheit and feet.

## What is proved, and what is only tested

**The reasoning is proved,** for all answers and thresholds. That covers which suspects stand, what the key asks, which lamp is lit, which remedies and work order are given, and what a turn, an undo, a split or a join does. Each subject below lists its proved rules apart from the rest, and "Where the proofs stop" says what they take as given.

**The screens and the saving are only tested.** That covers all that's drawn and printed, how what you type is read, and whether each control passes its own rule the right row, round and stretch. For the last, two tabs act and reload at random, and are read back against plain models. Tests also key a textbook case of each suspect to it, and leave a sound row, hot or lukewarm, to its schedule. No test can say that the key is true to real compost.

**Some things are checked at run time.** Thresholds have to rise, both when they're set and when they're read. A saved yard is checked as it's read, for its rows' ids, lengths and stretches, and that each answer is under its own question.

`stet prove` checks the proofs, and `stet test` runs the tests. Some need Chromium, and `--scripts` also kills one.

## The rules

A suspect *stands* until an answer dismisses it. A *round* is the time between two turns of a row, and the *open* round is the one since its last turn.

### Suspects

These are proved:

- **The same answers give the same suspects,** in any order.
- **Skipping eliminates nothing,** and every suspect stands at first. Answering other questions never brings a skipped one back.
- **A dismissed suspect names all the answers that rule it out, and no others.** It returns when the last is withdrawn, since anything else would make their order matter.
- **A telltale sign earns 3 points, and a typical one 1.** Only a dismissed suspect is dark. Of two that stand, the one with fewer points is never the brighter, and a leader is the brightest.
- **The leader is the standing suspect that has more points than any other.** The key names it from the first answer on, unless there's a sign of fire. It's called identified just when no other stands and it has a telltale sign. A tie names exactly those that share the top, and "No single fault fits" means that none stands.
- **Compare opens on the two best suspects,** by fewest answers against and then by points.
- **Cooling down is never found beside another suspect's telltale sign,** apart from Dark crumbs. It's also dismissed by a core that isn't lukewarm, and by any other answer that dismisses Working well, but by nothing else. So it stands for a sound, lukewarm row.
- **Winter doesn't hide Overheating.** No answer about crust, seepage, vapor, edge or weather dismisses it, short of a sign of fire.

These aren't proved:

- The questions and the headline look for one fault in each stretch. If none fits, the key names the nearest. Their order is only tested, as is what a comparison lists.
- A lukewarm core is Cooling down's telltale sign, so it can lead on that alone. Its typical signs are Working well's, apart from even steam and a warm edge.

### Questions and the amber lamp

A *fragile* clue is one that turning wipes out. A clue is *telling* if it separates suspects that are under 5 points behind the leader, confirms a lone leader, or could dismiss a long shot without a meter, a spade or a jar. The core's temperature always is, and so is every clue when nothing fits. None is once it's answered or in a jar, or on a stretch that shows a sign of fire.

These are proved:

- **The key asks for the easiest telling clue** that isn't skipped or barred by a warning, until there are none. So digging and jars come last. Of equally easy clues it takes the strongest, though the scoring of strength is only tested. Short of a sign of fire, it never ends without asking for the core's temperature.
- **The lamp is never out** while turning would lose a telling clue anywhere in the row, or any clue on which two standing suspects differ. No other clue lights it. A skipped clue still counts, and for a jar test, taking the sample is enough. The lamp can thus be lit after the last question, and the key then lists what's left.
- **The lamp warns in time.** No later answer, not even a jar's, makes the key want a fragile clue that the lamp hadn't counted. That doesn't cover answers that leave no suspect standing, a changed or withdrawn answer, a discarded jar, or new thresholds.

### The fire warning and the red lamp

These are proved:

- **The lamp is red just for a sign of fire, for Smoldering in the lead, or for a carried warning,** and it gives the first of those that applies. One stretch is enough to make it red.
- **A sign of fire outranks everything.** A burnt smell, smoke, charring, or a core or an edge at its fire threshold gives that stretch "Do not turn it". The key then asks nothing in the whole row, and offers no clue to collect.
- **The key never asks you to reach or dig into a row whose lamp is red.** Short of a fire, it leaves out just Squeeze, Texture, pH, Inside, Base and the jar samples. That doesn't count as skipping them.
- **"Do not turn it" goes for the whole row.** While that's any stretch's remedy, the lamp is red, and a red lamp withholds every other remedy.
- **A turn carries a red lamp over, until every stretch has a new Core reading** or the turn is undone. No jar lifts a warning that the row was turned under. After a turn under any other lamp, a late jar can raise a warning, which lasts only while that round's answers raise it, unless the row is turned under it.
- **A round that was turned under a warning has no remedy but "Do not turn it",** though its suspects still follow its jars. It has none at all if the warning was a carried one, or if a jar has since taken the lead from Smoldering.
- **Joining stretches never clears a red lamp.** After a turn under a warning, a stretch that has a Core reading can't be joined to one that awaits its own. That goes for the halves of a probed stretch that's been split, unless its reading is withdrawn first.
- **While Smoldering stands with at least a point, Record a turn isn't highlighted.** Short of a red lamp, a caution names exactly those stretches. The lamp can still be out.

These aren't proved:

- Tests show where the caution appears, and that the panel, the readout, the key, Compare, the findings, the suspects' pages and Record a turn heed the warning and the yard's own thresholds.
- While a row's lamp is red, other remedies are withheld from the suspects' pages too, and from its ended rounds' findings, which carry the warning.
- What a warning bars from the key has no Observe button in Compare. The notebook takes its answer, but says not to go to the row for it. A jar that's already filled can be read under any lamp.
- Under a carried warning, a stretch's own small lamp is red until that stretch has a Core reading.
- The key, the findings and Smoldering's page say to call the fire service just when the row shows a sign of fire.
- Short of a red lamp, the advice for a stretch that has a leader or a remedy says to probe for hot spots whenever Smoldering stands there, even on no point, and even while its remedy waits for a telltale sign.

### Remedies

A *fault* is any suspect but Smoldering, Still starting, Working well, Cooling down and Simply mature. It *shows* where it stands and has a telltale sign.

These are proved:

- **A stretch is treated for just the faults that show,** by points and then in the tiles' order, unless a red lamp withholds them or one of the next two rules applies.
- **If a suspect that's no fault leads it alone, it gets only that suspect's remedy,** once a telltale sign has shown. Only "Do not turn it" waits for none.
- **If Smoldering shares its lead with at least a point, it gets no remedy.**
- **No stretch is treated for opposite faults,** which are Too dry and Waterlogged, or Low and Excess nitrogen.
- **While a leader has no telltale sign, the key names exactly the unanswered observations that could show one,** unless the lamp is red. That includes a skipped clue and an unread jar, and holds even while a fault behind the leader is treated.

These aren't proved:

- An ended round's finding names what was unanswered in that round, though only its jars can still be read.
- A suspect's own page gives its remedy without a telltale sign.

### The work order

These are proved:

- **The open round has one order for the whole row.** Its heading is the first of these that applies:
  1. "Do not turn it", under a red lamp.
  2. "No order yet", if Smoldering shares a stretch's lead with at least a point.
  3. "Rebuild it", then "Amend it, then turn it", then "Turn it", if any remedy given says so.
  4. "No order yet", if any stretch has no remedy.
  5. "Turn it on schedule", if any remedy given says so.
  6. "It needs no turning now".
- **Under 1, 2 and 4, it never sends the machine in,** and gives only the reason.
- **Under 3 and 5, some jobs come first.** They are probing the cautioned stretches, collecting the clues, moving what's Simply mature to the curing pile, and waiting for a mild day if a stretch is Chilled. It says not to wait if a stretch is Overheating, or the order is to rebuild. Last, it says to turn again daily for Soured, or else every other day for Waterlogged.
- **Under 3, 5 and 6, each stretch has a line,** with what it's treated for, the telltale answers, and what to add there. Under 6, a stretch that's treated as Simply mature is sent to the curing pile in its line.
- **Nothing is added to a stretch without a telltale sign,** seen there since the last turn, of a suspect that stands.
- **A load that's given in parts has an amount,** in whole m³ or yd³. It's rounded once with halves up, and is at least 1, even for a Height of 0. What Compacted and Excess nitrogen add counts towards Waterlogged's amount on that stretch, so beside Compacted its one part to three becomes one to twelve.

These aren't proved:

- The sheet's wording and sequence are only tested, including its reasons. The heading is also on the row's card.
- The order overrules the steps below it only where they differ. Its job of probing says to stop if a spot reaches the fire threshold.
- A line has all that its remedies add, including water, covers and beds, but only loads in parts have an amount. Without the stretch's Height, it gives the parts, and asks for it.
- An order with more than six treatments is printed closer. Three stretches of nine faults each, the most that can show, fit the first page of A4 or Letter.

### Turns and undoing

These are proved:

- **A turn is of the whole row, and files every observation,** even one that outlasts it, such as age. No lamp stops it from being recorded.
- **An ended round keeps its turn's time and lamp, and is diagnosed by the thresholds that were in force when the turn was recorded,** whatever time you gave. A jar that was filled in it can still be read, and none of its other answers can change.
- **A finding's When runs from its earliest observation to its latest.** A jar's result is dated by its sample, however late it's read, and an unread jar doesn't count.
- **Undoing a turn brings back that round as it's filed,** and leaves the earlier turns alone. It drops any splits, joins and skips made since. It's refused if there's no turn, or anything has been observed since, and otherwise only by the next rule.
- **A turn or an undo that another tab has overtaken is refused,** with the true reason. That's where the row has been removed, or has more or fewer turns than when you were asked. An undo is also refused if its turn has been undone and recorded again, even for the same time.
- **The page asks before it records or undoes a turn, or removes a row.**

It's only tested that Record a turn warns under an amber or red lamp, and that an undo's question names its turn and warns of what it drops.

### The time of a turn

These are proved:

- **A turn gets the time that you give.** If you leave the time alone, the turn is dated when you confirm it, and that's never refused, even if the clock has been set back to before the previous turn.
- **A given time is refused just if it's in the future, isn't later than the row's previous turn, or is before the minute of an answer or a sample that the turn would file.** Observations from before a turn never mix with later ones, and one in the same minute counts as before. A jar goes by when it was filled, and not when it was read.

These aren't proved:

- Reading the field, and telling whether it was left alone, is only tested. It opens on the present, and takes a time to the minute, in the browser's time zone. One that's changed and then changed back counts as given, and one that the clocks showed twice is taken as the first.
- A time that's blank, half typed or skipped by the clocks is refused too. A year of under four digits is half typed, and so is a lone 0 for a day, a month or a 12-hour clock's hour. The browser fills that in when you leave it, and a press that begins after it's shown takes it.
- After a refusal, the dialog stays open and says why. It names any later observations, so that you can withdraw them, record the turn, and enter them again.
- The turn's time is the one that's shown everywhere. To correct it, undo the turn and record it again.

### Rows, stretches and thresholds

These are proved:

- **A row keeps its length, and its stretches have no gap or overlap.**
- **A split leaves the answers on the side that was chosen,** and the other side blank.
- **A join loses no observation,** and the observed side's answers then stand for the whole stretch. It's refused just if both sides have some, or by the rule on Core readings above.
- **Each change reaches only its own place, and a refused one changes nothing.** An answer or a sample changes only its own question, stretch and round. A split or a join touches no other stretch. No change to a row, and no adding, renaming or removing of one, touches another, and no row's id is used twice.
- **A measurement falls in the highest band whose threshold its exact value has reached.** New thresholds apply to open rounds.
- **Saving thresholds, units, a name or contents changes just those that were edited.** If two tabs edit the same field, the later save wins.

These aren't proved:

- If two stretches both have observations, a refused join gives that as its reason.
- The forms, including their reports of what was edited, and reading and showing units are only tested. Thresholds that clash with another tab's are refused.
- A reading is shown to a tenth. So 3.9 ft reads "1.2 m, low" after a change of units, though Usual begins at 1.2 m.

### Saving, and older yards

It's proved that **a row that an earlier build saved opens with a carried warning just if it had one.** These aren't proved:

- Earlier builds didn't save a turn's lamp. Such a round counts as turned under a warning if it leaves one, unless that takes a jar's result that was last entered after the turn. If the turn's time was given, or the warning was carried into that round, there's no telling, so it counts. A warning that a jar had already lifted stays lifted.
- Tests show that an earlier build's yard is carried over, with every row read in that way, and that saving works in one tab or two, and through a killed browser.
- If a saved yard fails its check, the page says so, and shows an older copy if it has one, or else the sample rows.
- Each tab has its own pick of row and stretch, and keeps it through a reload, unless the browser lets the page save nothing. A new tab starts on the first row, and so does one whose row is removed.

## Limits

- **One round's answers can't show whether a row ever got hot.** So the key finds Cooling down both for a sound row that's past its hot spell and for one that stalled at lukewarm, and the remedy sends you to the temperature log to tell which. It covers only a lukewarm core, so Low nitrogen can still lead for a sound row that has gone cold without maturing, though it gets no remedy without a telltale sign.
- **Amounts are estimates.** They take a stretch to hold its length times its Height squared, whatever its real shape.
- **A dismissed suspect is never treated,** even if one of its telltale signs was seen. So where one fault's sign rules out another that's really there, key the row again after the turn. Only "Do not turn it" is given regardless, on a sign of fire.
- **The lamp doesn't wait for clues that could only contradict the finding.** It goes out when no clue left could tell the standing suspects apart. If a jar then dismisses them all, the rest may be lost.
- **The caution about Smoldering is only for the open round,** and isn't on a row's card or an old sheet. A turn doesn't carry it, or a tie with Smoldering. The order to move a stretch to the curing pile has no job to probe first.
- **Short of a sign of fire, one answer can dismiss Smoldering.**
- **An undone round is judged afresh,** by its answers and today's thresholds, so its warning may go.
- **After two blank stretches are joined, one Core reading serves** to lift a carried warning.
- **A turn's time can't be earlier than an observation's entry,** even if you made the observation before the turn. Nor can it be corrected once the row is keyed again.
- **Names that differ only in spacing are accepted,** and the sample rows aren't marked as samples.
- **There is no backup, and nothing warns before the yard is full.** The yard is only in this browser, which holds a few thousand keyed stretches. One that can't be read is set aside at the next save, and the page has no way to bring it back.
- **A browser has no lock,** so if two tabs save within a few milliseconds, one change may be lost.

### Where the proofs stop

- They take the tables in key/ as given: what speaks for and against each suspect, how easy and how fragile each clue is, and the remedies, with what they add. The exceptions are the proved rules on fire, Cooling down, Overheating, opposite faults and parts, and that only Smoldering's remedy is "Do not turn it".
- They cover calls that return, and don't show that nothing panics. A saved yard that's edited by hand to hold an absurd threshold does make Thresholds panic.
- That the page asks first rests on Stet's model of a page. It doesn't show that the page asked about the same row or turn, or that Record a turn takes only its own button or Enter for a yes. Nor would it stop code that replaced the whole saved yard, of which there's none.

## The code

In site/src, key/ is the knowledge: questions, signs, suspects and remedies. rules/ is the reasoning, with no vars or views:

| In rules/ | Subject |
|-|-|
| yard, row, notes | What's saved, and each change to it |
| turn_time, older_rows | The checks on a turn's time, and reading an earlier build's rows |
| cases | One stretch in one round, which the rest reason about |
| diagnosis, comparison, inquiry, asking | The suspects, and what to ask next |
| warning | What raises, carries and lifts the fire warning |
| lamps, caution | Which lamp is lit, and the caution short of red |
| treating, work_order | The remedies, and the driver's order |
| thresholds, units, draft, edited | The yard's figures, and a form's edits |
| promises, with its parts in promises/ | The claims that span several functions |

state.stet saves the yard and each tab's pick, and local_time.stet reads a turn's time from its field. wording.stet puts results into words, with what each lamp says on each screen side by side, and views/ draws the page. The tests are grouped by subject beside the code, and the page tests share helpers.tests and random_steps.tests.

The page uses Stet's look, icons, dialogs, toasts, tooltips and data table. It leaves out a few parts that might have fitted:

- widgets/dialog's `confirm`, for Record a turn alone, since it has no room for a field.
- extra/undo, since answers are withdrawn one by one in any order, and a general undo would step back across a turn.
- widgets/range_slider, since a gauge has up to four thresholds, which need exact figures.
- widgets/tabs, for rows and stretches, since those are drawings of differing widths, with Join buttons between the stretches.
- widgets/shortcuts, since a stray key shouldn't record an observation.
