# Notes

## Open questions
1. **Should a word typed on the board be able to answer undo's question?** It can. The question ignores other keys and waits, as asked, so a word with a `u` and a later `y`, such as "July" or "Bury", still takes back the record that was just added. The other choice is to confirm with a key that isn't a letter, or to have a redo.

## Rules that must always hold
1. A record belongs to at most one person.
2. Each birth range is exactly the overlap allowed by that lane's records and my chosen tolerance.
3. A stray is suggested for a lane only when it adds no contradiction.
4. Every clash of spouses, places or dates in a lane is flagged.
5. Nothing that I typed is lost or altered, unless I change or delete it myself.
6. A life story tells every record in its lane and no other, each with its source, and every stray or clashing record is listed as in doubt.
7. No birth range makes a spouse or a parent younger than 12, unless that record states a number or a band.
8. No single key loses anything that I typed into a record.
9. A stray is never suggested for a lane where its age and another record's fit only in an impossible order.
10. A vaguer date on one of two records, or more tolerance, never makes them clash.

## Other rules
- A second spouse is a contradiction until the lane has a record entered as a *remarriage* to that spouse, dated between the two. So a widower whose second wedding was never found stays flagged.
- A change of place isn't a contradiction, since people move. Places clash only where one life couldn't have both. A place of baptism isn't taken for a birthplace.
- The baptism of an ancestor's child is a kind of record of its own, since it names a parent and a spouse.
- A record may be put where it clashes. It's then flagged, and listed as in doubt.
- A record needs a source, and a date with at least a four-digit year. `3/4/1851` is refused as ambiguous.
- A vague date, such as `1851`, may mean any of its days. It gets the benefit of the doubt against each other record, and for each kind of clash, separately, except that the ages and the order must fit on the same days.
- Ages that fit only out of order aren't given as a reason if the pair already clashes by its ages or its order. They are if it clashes by anything else, such as its places. They don't narrow a birth range. The limits for a record with no age count as its age here too.
- Years begin on 1 January, so an Old Style date such as 12 Feb 1731/2 is typed as 1732.
- An age is completed years, a band (`40-44`, as for the rounded ages of the 1841 census), `full` (21 or more) or `minor`. Ages and the tolerance go up to 200.
- The tolerance starts at 2 years. It widens a stated age both ways, but never puts a birth after its record.
- A baptism with no age and no spouse counts as stating the age 0. With a spouse, it allows 12 to 110.
- A record shows a spouse or a parent if it's a marriage, a remarriage or a child's baptism, or if it names a spouse, whatever its kind. Anything typed as the spouse counts as a name, even `?`.
- If such a record gives no age, `minor` or `full`, the person was at least 12 on its date. On any record that gives no age, `minor` or `full`, apart from an infant's baptism, the person was at most 110. The tolerance doesn't widen those limits, and a stated number or band overrides them.
- Birth ranges are worked out in days. The board shows their years, and the story their days.
- Two spouses agree if one name has all the words of the other, ignoring case, punctuation, Mr, Mrs and a final shared surname that follows another word, Mr, Mrs or `?`. If nothing is left, the record still shows a spouse, who agrees with any.
- A spouse's name that begins with the shared surname and a comma is turned round first, even after Mr, Mrs or `?`. So "Hale, Mary" and "Mrs Hale, Mary" count as "Mary Hale". Names are shown and saved as typed.
- Two places agree if one has all the parts of the other, between commas, ignoring case and punctuation. A blank spouse or place agrees with anything, and another spelling doesn't.
- Every stray fits an empty lane, and may fit a lane that already has clashes.
- A record keeps its number, and a deleted record's isn't reused. Lanes are numbered again when one is removed.
- Undo goes back to the start of the run, and there's no redo. Before it takes back the adding or the correcting of a record, it shows that record and asks. Only `y` and Esc answer. Undoing the adding of a record frees its number.
- Esc is the only key that cancels a record, and a key pressed with Alt or Option isn't taken for it. It asks first if the form differs at all from how it opened, even by its kind or a space. Only `y` and Esc answer, and Esc goes back to the same place in the form. Keys that edit a line, such as Backspace and Ctrl-U, don't ask.
- Ctrl-C quits, except in the form and at its question.
- A folder can be open in one window at a time. One that has reports but no records.json is refused.
- A failed save is shown and tried again. If it still fails on quitting, the records are printed.
- A records.json that's changed or replaced from outside while the program runs isn't saved over. Saves fail until it's moved aside, and the next start reads it if it isn't.
