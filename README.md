# Same Name, Different People

This is a full-screen terminal program for sorting old records among ancestors who share a name. Suppose that four men in one village were all called John Hale, and you have sixty records that might belong to any of them.

You type in the baptisms, marriages, census entries and burials, and move each into one person's column, which is called a *lane*. A record that isn't in a lane yet is a *stray*. The program narrows each person's birth from the stated ages, flags the records that can't describe one life, and suggests lanes for the strays. It saves a life story for each lane, with its sources, and a list of the records that are still in doubt.

## Try it

Build the program, and open the example in a new folder called `practice`. The terminal should be at least 80 columns by 24 rows.

    stet build
    tmp/main --example practice

The example has four John Hales and sixty records, of which one is in the wrong lane. The board begins like this:

    Strays              │1 weaver      │2 farmer      │3 smith       │4 labourer
    12 to sort          │born 1800–1803│born 1796–1798│born 1819–1821│born 1821–1823
    1828 chd Elizab… →2┃│ 1803 bap     │ 1798 bap     │ 1821 bap     │ 1823 bap
    1832 chd Mary    →1┃│ 1826 mar Mary│ 1822 mar Eli…│ 1841 cen 20-…│ 1841 cen 15-…
    1832 bur 0     none┃│ 1827 chd Mary│ 1823 chd Eli…│!1844 mar Mary│ 1847 mar Sus…

Each row gives a record's year and kind, and then any age and spouse. So `1832 chd Mary` is the baptism of a child of John and Mary, and its `→1` says that it fits only lane 1.

1. **Type in a record.** Press `a` to open the form, and the left arrow twice to choose `child`. Enter goes down a line. Fill in these lines, leave the others blank, and press Ctrl-S.

       Date        9 Apr 1843
       Place       Ashby
       Spouse      Ann
       Children    Lucy
       Source      Ashby baptisms page 106

   The record joins the strays as #61. The lines under the board say why it fits only the farmer:

       ✓ 2 fits, born 1796–1798: spouse #16
       ✗ 1 has #8 (1826 marriage): spouse Ann against Mary Cole

2. **Find the misplaced record.** The top line counts 9 clashes, and the smith's lane is full of `!`. Press the right arrow three times to go there. The record that you land on clashes with #43:

       ✗ #43 (1855 child's baptism): spouse Mary against Susan

3. **Move it.** Press the down arrow four times to reach #43. The smith's wife is Mary, and Susan is the labourer's, so press `4`. The top line now counts 0 clashes.

       #43 went to Lane 4 (labourer).

4. **Place the strays.** Press `>` to move each stray that fits just one lane, including yours.

       6 strays moved, and 7 are left.

   That leaves the burial of 1894 only one lane, so press `>` again. The rest are for you to judge. Press the left arrow three times, and then the up arrow until you're on `1832 chd Mary` at the top, which fits lanes 1 and 3. The smith was only a boy then, so press `1` to give it to the weaver.

5. **Read a story.** Press the right arrow twice to go to the farmer, and then `s`. Each number in brackets refers to a source at the end.

       Born between 31 March 1796 [#35] and 24 June 1798 [#1], if a stated age may
       be out by 2 years.

       On 24 June 1798, John (father William, mother Grace) was baptised at
       Thurton. Note: son of William and Grace [#1]

   Esc closes the story, and `q` then quits. Everything has been saved already.

To start a study of your own, name a new folder, as in `tmp/main my-family`. The program asks for the shared name. Then press `n` to add a lane for each person, and `a` to add each record. The same command opens the study again.

## Keys and marks

| Key | What it does |
|-|-|
| arrows | Choose a record |
| `a`, `e`, `x` | Add, edit or delete a record |
| `n`, `r`, `X` | Add, rename or remove a lane |
| `1` to `9`, `0` | Move the record to that lane, or back to the strays |
| `>` | Move each stray that shows just one lane, such as `→2`, to that lane |
| Enter | Compare the record with every lane, and move it to any |
| `+`, `-` | Change the tolerance: how many years a stated age may be out |
| `s`, `d` | Read the life stories, or the records in doubt |
| `t`, `u`, `?`, `q` | Change the shared name, undo, get help, quit |

| Mark | What it means |
|-|-|
| `→1,3`, `many`, `none` | The stray fits these lanes, four or more, or none |
| `~2` | The stray fits several lanes, and lane 2 is the likeliest |
| `!` | The record clashes with another in its lane |
| `?` | The child's baptism is close to another in its lane |

`u` asks before it takes back the adding or the correcting of a record, since there's no redo. Esc asks before it drops a form that you've changed. At every question, press Ctrl-Y to go ahead, or Esc to keep your work.

## Where your work is kept

Every change is saved at once. The folder holds `records.json`, which is your work, `life-stories.txt`, with a sourced story for each lane, and `in-doubt.txt`. The last two are rewritten each time, so copy them before you edit them.

If something else changes `records.json` while the program is open, it says NOT SAVED within five seconds and leaves that file alone. To keep what's on the screen, move the file aside, and it's written again. To use the file, quit and start again. Quitting then prints the records that were on the screen, and exits with 1.

The file is checked at each start. A damaged one, such as one that lists a record's number twice, is refused and left as it is. A study that was saved before records had Father, Mother, Trade and Children opens as it was, with those lines blank. Notes are never searched for them.

## What's proved, and what's only tested

A test tries some inputs. A proof holds for every input, provided that the program doesn't crash or run out of memory. The proofs rely on four jobs that are only tested:

- **Matching names, places and trades.** The proofs take it as given whether two of them agree, and whether a line has nothing to see. A wrong answer there can give a wrong flag, suggestion or likeliest lane, and `>` would act on it.
- **Reading what you type.** That's which key gives which command, that it acts on the highlighted record, and that the form's dates, ages and other lines get into the record as typed.
- **Showing the answers.** That's the wording, which rows are drawn and where, and that every paragraph of a report reaches the screen and its file whole.
- **The lengths of the months.** The proofs take these as given.

Each rule below is proved. Where a part of the job is only tested, the line under the rule says so.

- **Lanes.** No record is in two lanes, or both in a lane and among the strays.
  - It's only tested that they're in order of date.
- **Births.** A lane's birth range holds exactly the days that every one of its records allows at your tolerance, whether it gives a number, a band, `full`, `minor` or no age. Raising the tolerance never rules a day out.
  - The birth years that are shown are only tested.
- **Youngest and oldest.** Unless a record states a number or a band, no birth range makes a spouse or a parent younger than 12 on its date, or anyone older than 110. An infant's baptism counts as stating 0, and a vague date has the benefit of the doubt.
- **Clashes.** A lane's clashes are exactly the pairs that "What gets flagged" describes, and each is given exactly the reasons that apply. A lane with no clash has a possible birthday. A vaguer date on one of two records, or more tolerance, never makes them clash.
- **Suggestions.** A stray is suggested for a lane exactly when it would clash with nothing once it's there. Moving it makes no new clash between the other records. A suggested stray never takes away a lane's last possible birthday, and its age fits each record there on days in a possible order.
  - The stray's `→` is only tested.
- **Trades.** No trade changes what births a record allows, whether two records clash, or which lanes a stray fits.
- **Close baptisms.** A lane's close pairs are exactly those that "Close baptisms" describes. Being close never changes a birth range, a clash or which lanes a stray fits.
  - It's only tested that each pair is listed in its story and in the doubts.
- **Likeliest lane.** A lane is likeliest exactly when the stray fits it and another, and scores at least 1 there and more than in each other lane that it fits. Every point is found, and cites the lowest-numbered record in that lane that earns or loses it.
  - It's only tested that the `~`, the word "likeliest" and the points are shown for the right lanes, and that Enter starts at the likeliest.
- **Plain suggestions.** `>` moves only strays that fitted just one lane when it was pressed, each to that lane, and never to an empty one. It moves all of those, except any that would clash with the lane as `>` leaves it. It changes nothing else, and makes no new clash. One undo takes it all back, and if nothing moves there's nothing new to undo.
  - It's only tested that the row showed that lane, that the upper of two clashing strays moves, that the numbers under the board are right, and that `u` asks no question.
- **The screen.** A record's row is given a `!` exactly when it clashes with another in its lane, and otherwise a `?` exactly when it's close to one. Flags, suggestions and the reasons against a record are never at odds.
  - The `✓` and `✗` lines are only tested.
- **Your work.** Saving the form, deleting and moving change just the one record, as asked. Only the form, deleting and undo can lose or alter a record, and no key on the board does so without opening the form or a question. Each change can be undone, latest first, back to the start of the run.
  - It's only tested that a question waits for Ctrl-Y, and that Esc asks before dropping a changed form.
- **Stories.** A lane's story cites each of its records, and gives each one's whole source. Nothing in another lane or among the strays affects it.
  - It's only tested that `life-stories.txt` has just those stories, one after another.
- **Doubts.** Every stray is listed with its source, and every clashing pair by its numbers.
  - It's only tested that nothing else is listed, and that the right lanes are offered.
- **Saving.** Every change or undo is marked to be saved, and counts as saved only once the records, and then both reports, have been written. The program quits with no complaint only if, after the last key, it has saved the study on the screen or has read that study back.
  - It's only tested that the save is made at once, to the right files, and reads back the same, that an outside change is warned of and never saved over, and that an older study opens as it was. It's tried with a full disk, a power cut, a second window and a file that's replaced while in use.

## The finer rules

### What gets flagged

Two records in one lane clash if they have:

- ages that no one birthday suits, where a spouse or a parent is at least 12 unless the record states a number or a band
- different dates or places for a baptism, a first marriage or a burial
- two entries in the same year's census
- anything after a burial, except a child's baptism within a year
- a first marriage after a remarriage, or after a census that names a spouse
- ages that suit one birthday only on days that would break one of the orders above, such as 51 at a census in 1851 and 46 at a burial in "1851"
- different spouses, with no remarriage to the later one in between
- different fathers, or different mothers, which no remarriage explains
- different birthplaces, or different places on the same day

Father and Mother are the person's own parents, even on a child's baptism. Trades and children never clash, but anything under Children shows a parent.

### Names and places

Two names agree if one has all the words of the other, and two places if one has all the parts between the other's commas. Case doesn't matter, and a blank line agrees with anything. What comes twice has to be there twice, so "Morgan Morgan" clashes with "David Morgan", and "New York, New York" with "Albany, New York". Each part of a place is compared by its letters and digits alone, so "N.Y." is "NY". In a name or a trade, square brackets and apostrophes of any shape are left out, so "Eliz[abeth]" is "Elizabeth".

When spouses or parents are compared, "Hale, Mary" counts as "Mary Hale" in a study of John Hale. Mr, Mrs and a final shared surname are ignored, so "Mary Hale" agrees with "Mary Cole", and "Mrs Hale" with anyone. A hyphenated surname, such as Lloyd-Jones, is treated just as Hale is, and a record may write it with a space. Half of it, such as Jones, is another name.

Children's names are compared in the same way, except that a comma always comes between two children. So under Children, type "Mary Hale". "Hale, Mary" is two children there, and a surname left by itself can earn a false point, as it would against "Hale, Jane".

Text that's pasted from a web page can hold characters that don't show, such as a left-to-right mark, a zero-width space or a soft hyphen. They're ignored when names, places and trades are compared, and when a date or an age is read. A no-break space is a space. Text is saved as you gave it, except that a line with nothing to see is blank.

### Close baptisms

Two children's baptisms are close if they're 1 to 239 days apart, whichever days their dates mean. That often means two fathers, but a child may be baptised late, so it's a caution and no clash. In a lane, both rows get `?`, unless they have `!`. The pair is listed in that lane's story, and under its own heading in the doubts.

### The likeliest lane

A stray scores in each lane that it fits:

- It gains a point for each of father, mother, spouse, trade and a child that agrees with some record in the lane. That's five at most, however many records agree.
- Trades agree if one has all the words of the other, ignoring case and punctuation. So "Farmer" agrees with "farmer of 60 acres", but "smith" isn't "blacksmith".
- Whatever agrees with anything, such as a blank, `?` or "Mrs Hale", earns nothing. Nor does a child's name on two children's baptisms, since names were reused.
- It loses a point if it would be close to any baptism in the lane.

If it fits several lanes, and one scores at least 1 and more than each of the others, that one is likeliest. **That's a hint, and it can be wrong.** Enter starts at that lane, but the others are still offered, and nothing moves by itself.

Under the board, after Enter and in the doubts, each fitting lane cites the lowest-numbered record for each point: `spouse #2, trade #3, close to #2`. If there's no room for every lane under the board, press Enter.

### Taking the plain suggestions

`>` moves the strays that are suggested for just one lane, wherever the cursor is, and says how many moved and how many are left. It's one change, so one `u` takes it all back. A close baptism is no bar. A stray stays if:

- it shows `none`, `many`, several lanes or `~2`, even if the moves leave it only one lane. Press `>` again for those.
- its only lane is empty. Everything fits an empty lane, so nothing moves while there is one.
- it would clash with a stray that has just moved to that lane, as the second of two burials would. They go from the top of the column down, so check that the one that moved is the right one.

## Limits

### Dates

Records clash only in pairs, and a vague date such as `1851` may mean a different day for each pair. So it can still hide:

- **A clash among three records.** At tolerance 0, a baptism of 1 Feb 1804 and a burial in "1851" at 46 put the burial in January. A census of 30 Mar 1851 with no age still agrees with each of them.
- **A clash of places or spouses on the only days that are left.** A burial at Ashby in "1851" isn't flagged against a census at Leeds on 31 Dec 1851, though both would have to be on that day.

`>` gives no warning of these hidden clashes, and moves such a stray like any other. Dates have other limits too:

- A story tells a vague date as early as it can be, except a burial's. So a remarriage in "1826" comes before a first marriage on 3 Jan 1826.
- A birth range takes each record by itself, so it can include days that only an impossible order would allow.
- Every fourth year has a 29 February, even 1800 and 1900, so that Julian dates can be typed. A birth range can begin or end on such a day.

### Names

- The shared surname is ignored in a father's name, as it is in a wife's. So in a study of John Hale, the father "Thomas Cole" agrees with "Thomas Hale", and earns a point.
- A middle name or a remark counts as part of a name. So "Mary Ann Hale", "Mrs John Hale", "Mary Hale, widow" and "none" each clash with the spouse "Mary Cole".
- Another spelling is another name, so Ann clashes with Anne.
- Apart from square brackets and apostrophes, punctuation separates the words of a name or a trade. So "M.A. Cole" isn't "MA Cole".
- The shared surname typed alone counts as a forename, since it may be one, as Thomas is. So "Hale" clashes with "Mary Hale". For an unknown forename, type "? Hale".
- The shared surname is just the last word of the shared name, hyphens and all. In a study of Jan van Dam, "Mary van Dam" clashes with "Mary Cole".
- A remarriage that names no spouse explains any new one, since marriage indexes often give no name. So does a remarriage to "Mrs Hale" or "? Hale". If its date is vague, it can explain two.

### Sorting and saving

- Of two strays that clash with each other, `>` moves the upper. So one wrong early stray, such as an infant's burial, can shut out several right ones.
- A long note can crowd out the list of lanes that Enter shows.
- Another program's write to `records.json` can be missed if it lands in the middle of a save, between the check of the old file and its replacement.

### Speed

The program is meant for tens or hundreds of records. These times were measured in January 2027, from a key to the screen's answer, and include the save. A slower machine can take several times as long.

| What was done | Time |
|-|-|
| A change, with sixty records | under 0.01 s |
| A change, with a thousand records in forty lanes | 0.1 s |
| A change, with five thousand records in forty lanes | 2.4 s |
| A change, with a thousand records that have every line filled in and fit all of eight lanes | 0.3 s |
| A letter typed in the form, in that same study | 0.03 s |
| `>`, with a thousand strays that all go to one lane | 0.4 s |
| `>`, with five thousand strays that all go to one lane | 10 s |

A lane of hundreds of records, with many remarriages, takes seconds for each change. With fifty wives, and a quarter of the records remarriages, a change took 1 s with 400 records in the lane, and 5 s with 800.
