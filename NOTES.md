# Notes

## Open questions
None.

## Rules that must always hold
1. A record belongs to at most one person.
2. Each birth range is exactly the overlap allowed by that lane's records and my chosen tolerance.
3. A stray is suggested for a lane only when it adds no contradiction. So `>` never adds one.
4. Every clash of spouses, parents, places or dates in a lane is flagged.
5. Nothing that I typed is lost or altered, unless I change or delete it myself.
6. A life story tells every record in its lane and no other, each with its source, and every stray or clashing record is listed as in doubt.
7. No birth range makes a spouse or a parent younger than 12, unless that record states a number or a band.
8. No single key loses anything that I typed into a record.
9. A stray is never suggested for a lane where its age and another record's fit only in an impossible order.
10. A vaguer date on one of two records, or more tolerance, never makes them clash.
11. A lane is called likeliest only if the stray fits it and scores more there than in every other lane that it fits. Every record cited for a point is in that lane, and earns or loses that point.
12. Trades and close baptisms never change a birth range, a clash or which lanes a stray fits.
13. An older study opens with every record unaltered and in its lane, and is judged by today's rules.
14. `>` moves a stray only to the one lane that its row showed. It never moves a record that's already in a lane, and alters no record.
15. One `u` takes back all that one `>` did, and nothing else.
16. If the program quits with no complaint, records.json holds what was on my screen. It never saves over a file that was changed from outside.
17. A character that doesn't show never changes whether two names, places or trades agree.
18. A hyphenated shared surname gives the same clashes and points as a plain one would in its place.

## Other rules
- A second spouse is a contradiction until the lane has a record entered as a *remarriage* to that spouse, dated between the two. So a widower whose second wedding was never found stays flagged.
- A change of place isn't a contradiction, since people move. Places clash only where one life couldn't have both. A place of baptism isn't taken for a birthplace.
- The baptism of an ancestor's child is a kind of record of its own, since it names a parent and a spouse.
- A record may be put where it clashes. It's then flagged, and listed as in doubt.
- A record needs a source, and a date with at least a four-digit year. `3/4/1851` is refused as ambiguous.
- A vague date, such as `1851`, may mean any of its days. It gets the benefit of the doubt against each other record, and for each kind of clash, separately, except that the ages and the order must fit on the same days.
- Ages that fit only out of order aren't given as a reason if the pair already clashes by its ages or its order. They are if it clashes by anything else, such as its places. They don't narrow a birth range. The limits for a record with no age count as its age here too.
- Years begin on 1 January, so an Old Style date such as 12 Feb 1731/2 is typed as 1732.
- An age is completed years, a band (`40-44`, as for the rounded ages of the 1841 census), `full` (21 or more) or `minor`. Ages and the tolerance go up to 200.
- The tolerance starts at 2 years. It widens a stated age both ways, but never puts a birth after its record.
- A baptism with no age, no spouse and no children counts as stating the age 0. With a spouse or children, it allows 12 to 110.
- A record shows a spouse or a parent if it's a marriage, a remarriage or a child's baptism, or if it names a spouse or children, whatever its kind. Anything that shows on either line counts as a name, even `?`. Children don't show a marriage.
- If such a record gives no age, `minor` or `full`, the person was at least 12 on its date. On any record that gives no age, `minor` or `full`, apart from an infant's baptism, the person was at most 110. The tolerance doesn't widen those limits, and a stated number or band overrides them.
- Birth ranges are worked out in days. The board shows their years, and the story their days.
- Two spouses agree if one name has all the words of the other, ignoring case, punctuation, Mr, Mrs and a final shared surname that follows another word, Mr, Mrs or `?`. If nothing is left, the record still shows a spouse, who agrees with any.
- A spouse's name that begins with the shared surname and a comma is turned round first, even after Mr, Mrs or `?`. So "Hale, Mary" and "Mrs Hale, Mary" count as "Mary Hale". Names are shown and saved as typed.
- Any dash counts as a hyphen in the shared surname. In a record, its parts count as that surname wherever they come together in order, unless a comma or `?` is between them. So "Lloyd Jones" is never a Mr Jones named Lloyd, and "LloydJones" is another spelling.
- Father and Mother are the person's own parents, on every kind of record. Their names, and each name between the commas of Children, are compared as spouses' are. No remarriage explains another father or mother.
- Notes are never searched, so a record from before there were lines for parents, trade and children has them blank.
- Close baptisms are counted in the program's own calendar, where 1800 and 1900 have a 29 February. A pair is listed as close even if it also clashes.
- A name or a trade earns no point if either record's agrees with anything. A child's name on two children's baptisms earns none, but either may still earn one against another kind of record.
- Only strays are scored. An empty lane scores 0, and counts as one of the lanes that a stray fits. A stray that fits just one lane gives its points there, but that lane isn't called likeliest.
- Two places agree if one has all the parts of the other, between commas, ignoring case. Each part is compared by its letters and digits alone. A blank spouse or place agrees with anything, and another spelling doesn't.
- An accent or a prime that's typed by itself, as in "O`Neil" or "O′Neil", counts as an apostrophe.
- A word of a name, or a part of a place, that comes twice is only included in another that has it twice. In a trade, once is enough.
- The characters that don't show are Unicode's ignorable, format and control characters, apart from white space. A Source with nothing to see is refused, as a blank one is.
- A line with nothing to see that an older version saved stays in the file, but is judged and shown as blank. It's emptied if that record's form is saved.
- Every stray fits an empty lane, and may fit a lane that already has clashes.
- `>` goes by the marks as they were when it was pressed. A stray that it holds back for a clash still moves if a remarriage further down the column moves too, and explains that clash.
- After `>`, the cursor stays on its record, or on the same row of the strays if that record has moved.
- Enter starts at a placed record's own lane. For a stray it starts at the likeliest lane, or else at the first that fits, or else at lane 1.
- A record keeps its number, and a deleted record's isn't reused. Lanes are numbered again when one is removed.
- Undo goes back to the start of the run, and there's no redo. Before it takes back the adding or the correcting of a record, it shows that record and asks. Only Ctrl-Y and Esc answer. Undoing the adding of a record frees its number.
- Esc is the only key that cancels a record, and a key pressed with Alt or Option isn't taken for it. It asks first if the form differs at all from how it opened, even by its kind or a space. Only Ctrl-Y and Esc answer, and Esc goes back to the same place in the form. Keys that edit a line, such as Backspace and Ctrl-U, don't ask.
- Ctrl-Y, and no letter, goes ahead at every question, so no typed word can answer one.
- Ctrl-C quits, except in the form and at its question.
- A folder can be open in one window at a time. One that has reports but no records.json is refused.
- A failed save is shown and tried again. If it still fails on quitting, the records are printed.
- records.json is looked at every two seconds, before each save and on quitting. It counts as changed from outside unless it holds the same study, however that's laid out. Saves then fail until it's moved aside or put right, and the next start reads it if it isn't.
- A missing records.json is written again, but a missing folder isn't made again. That's a failed save.
