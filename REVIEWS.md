# Reviews

## 8 January 2027: independent review
**Tried.** The built program on a real terminal: typing ahead, pasting, keys with Alt, long notes, small windows, and 30,000 random keys, clicks and resizes. A records.json that was cut short, empty, linked or replaced, a folder that was renamed while open, and closing the terminal or sending a signal with a change unsaved. Up to 5,000 records, and 1,000 in one lane. The first and last years and the largest tolerance. The gaps that README.md and NOTES.md name. Three minutes of generated tests.

**Bugs, both fixed.**
1. *A key with Alt lost the record being typed.* Press `a`, fill in some lines, and press Option-Left. It should go back a word. It closed the form, and later letters ran as commands, so that `u` undid earlier work.
2. *Records were saved over unread.* Rename a study's folder while it's open, start a new study under the old name, and press `+` in the first window. The new study should survive, by rule 5. It was replaced with no warning, as was any records.json changed from outside.

**Claims.** README.md called the writing of both reports proved, but skipping a long report passed every proof and test. That's now proved. README.md also says now that acting on the highlighted record is only tested, and how far a vague date is excused.

**For the owner.** Five gaps were tried and left as they are. They are the open questions in NOTES.md.

## 8 January 2027: second review, after `>`
**Tried.** The built program on a real terminal. `>` on the example, repeated and undone, with no lanes, with strays that clash with each other, and on a thousand records in one lane or forty (three seconds at worst). 18,000 random keys, clicks and resizes, after which undo brought back the study as it was opened. A records.json that was cut short, doubled, given unknown fields or replaced before `>`, and closing the terminal straight after `>`. Pasted line breaks, escape codes and a long web address. Names and places as registers punctuate them, and the gaps that README.md and NOTES.md name. Nothing was lost, and nothing crashed.

**Bugs, since fixed.**
1. *A hyphenated shared surname isn't ignored in a spouse's name.* In a study of John Lloyd-Jones, put a marriage of 1826 to "Mary Cole" in lane 1, and add a census of 1851 with the spouse "Mary Lloyd-Jones".
   - It should show `→1`, as "Mary Hale" does in a study of John Hale. README.md says that a final shared surname is ignored, and that the surname is the shared name's last word, which is Lloyd-Jones.
   - It shows `none`, for "spouse Mary Lloyd-Jones against Mary Cole". So do "Mrs Lloyd-Jones" and "Lloyd-Jones, Mary". In such a study, a wife under her married name clashes with her own wedding.
   - "Mrs Lloyd-Jones" also earns a spouse point against "Mary Lloyd-Jones", enough to make that lane likeliest. It should agree with anyone, and earn nothing.
2. *Places and names that differ only by punctuation can clash.* Put a census of 1850, age 30, birthplace "Albany, N.Y." in lane 1, and one of 1850, age 31, with no birthplace in lane 2. Add a census of 1860, age 40, birthplace "Albany, NY", and press `>`.
   - The stray should show `→1,2` and stay. NOTES.md says that places and names are compared ignoring punctuation.
   - It shows `→2`, for "born at Albany, NY against Albany, N.Y.", and `>` moves it to lane 2 with no warning.
   - In one lane, "U.S.A." is flagged against "USA", "Eliz[abeth]" against "Elizabeth", and "Mary O‘Neil", with an opening quote, against "Mary O'Neil".

**For the owner.** These are as README.md and NOTES.md describe them, but could hurt.
- *One wrong early stray can shut out several right ones* (now under "Limits" in README.md). The only lane has a baptism of 1803. The strays are a burial of 1804, three censuses and a burial of 1868, all showing `→1`. `>` moves the infant's burial alone, and the other four then show `none`. The line says that 4 would clash, and `u` takes it back.
- *`>` acts on the gaps under "Limits", with no warning.* It moved the census in both of the examples of a hidden clash there. Once a lane had a remarriage that named no spouse, it also moved in a later child's baptism with a wife who was new to that lane.

**Claims.** No rule that README.md calls proved was found false. But it gave the matching of names and places, where both bugs lie, as a gap only for clashes and points, though suggestions and `>` rest on it too. It also called the writing of "the whole of both reports" proved, though nothing is proved about turning their paragraphs into text. README.md now says both.

## 8 January 2027: third review, where the second didn't look
**Tried.** The built program on a real terminal. A records.json that was replaced, moved or deleted *after* the last change. One study inside another, a second window through a linked folder, an odd folder name, and a report that couldn't be written. A hundred moves after clicks and the wheel, with eleven lanes, each of which moved just the record shown. Names and places with a repeated word, and text pasted with unseen characters. Long notes in the dialogs, vague dates in a story, and the speed of typing in large studies. Nothing crashed. The second review's two bugs weren't tried again, since the code hasn't changed.

**Bugs, since fixed.**
1. *Work is lost with no warning if records.json is replaced after the last change.* Open the example, and copy its records.json. Add a record, put the old copy back as a sync might, and then only look around before pressing `q`.
   - README.md says that if something else changes that file while the program is open, it says NOT SAVED, and "Move the file aside to keep what's on the screen".
   - It shows 61 records and no warning, and exits with 0. The next start has 60 and rewrites the reports, so the new record is in no file.
   - Moving the file aside before `q` doesn't keep it either. It exits with 0 and writes no records.json, and the next start refuses the folder. Deleting the file ends the same way. The warning and the advice both work if one more change is made first.
2. *A town that's named like its county or state agrees with every town there.* Put a census of 1850, age 30, birthplace "Albany, New York" in the only lane. Add one of 1860, age 40, birthplace "New York, New York", and press `>`.
   - It should show `none` and stay, by rules 3 and 4, since those are different birthplaces. "Buffalo, New York" does clash. The wording in NOTES.md, "all the parts of the other", doesn't say what a repeated part means.
   - It shows `→1`, `>` moves it, and the doubts say "There are no strays and no clashes."
   - Two baptisms of 3 Feb 1803, at "Durham, Durham" and "Gateshead, Durham", aren't flagged either. In a study of Mary Jones, the father "Morgan Morgan" agrees with "David Morgan", and earns a point.
3. *A pasted name can clash with the same name typed.* Put a marriage of 1826 to "Mary Cole" in lane 1, and a baptism of 1800 in lane 2. Add a census of 1851, and paste "Mary Cole" as its spouse with a left-to-right mark (U+200E) in front, as text from a web page can have.
   - It should show `~1`, as it fits both lanes and has the spouse of lane 1. The two names have the same letters, and nothing on the screen tells them apart.
   - It shows `→2`, for "spouse Mary Cole against Mary Cole", and `>` moves it to lane 2.
   - A zero-width space (U+200B) or a soft hyphen (U+00AD) makes the same false clash, and birthplaces suffer too. A pasted "30 Mar 1851" with no-break spaces is refused, with "Write a real date, as 30 Mar 1851".

**For the owner.** These are within what README.md and NOTES.md say, but could hurt.
- *A father with another surname counts as the same father.* In a study of John Hale, a marriage with the father "Thomas Cole" earns a point against a baptism with "Thomas Hale", and `>` moved it there. Ignoring the shared surname suits wives better than fathers.
- *A wife with a middle name clashes with her own wedding.* "Mary Ann Hale" clashes with "Mary Cole", though "Mary Hale" doesn't, and `>` moved her census to another lane. "Mrs John Hale" and "Mary Hale, widow" clash with "Mary Cole" too.
- *Typing lags in a large study where most strays fit most lanes.* With eight such lanes in a window of 160 by 50, each letter in the form took 0.07 s with 300 records, 0.2 s with a thousand and 1 s with five thousand. With a thousand in forty distinct families it took 0.02 s. README.md gives times only for changes.
- *One crowded lane is much slower than README.md's times.* With 800 records in it, fifty wives and a quarter of the records remarriages, a change took 18 s.
- *A story can tell events out of order.* A remarriage in "1826" is told before the first marriage of 3 January 1826.
- *A note of 220 words leaves Enter's list of lanes one row* in a window of 80 by 24, so the reasons against a lane are out of sight.
