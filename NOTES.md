# Notes

## Open questions
Each says what the program does for now. The first can let a contradiction through, and the second raises a false flag.

1. **Does a remarriage that names no spouse explain a new one?** It does, whatever her name. If it's dated "1840", it explains both Jane in March 1840 and Ann in 1842, so a man married to Mary in 1830 has three wives from two weddings and no flag. The other choice is to flag each new spouse until the remarriage names her.
2. **Should the shared surname be ignored in more places?** It's ignored only as the last word of a longer name, and is taken to be the last word of the shared name. So "Hale", "? Hale" and "Mrs Hale" clash with "Mary Hale", and "Hale, Mary" clashes with "Mary Cole" and "Mary Ann Hale". "Mary van Dam" clashes with "Mary Cole" in a study of Jan van Dam. Matching more loosely would miss real clashes where the surname is also a forename, as Thomas is.
3. **Should 1800 and 1900 have a 29 February?** They do, so that Julian dates such as 29 February 1700 can be typed. A baptism of 28 February 1903 is then told as "born between 29 February 1900 and …". The other choice needs the year in which her country changed calendars.

## Rules that must always hold
1. A record belongs to at most one person.
2. Each birth range is exactly the overlap allowed by that lane's records and my chosen tolerance.
3. A stray is suggested for a lane only when it adds no contradiction.
4. Every clash of spouses, places or dates in a lane is flagged.
5. Nothing that I typed is lost or altered, unless I change or delete it myself.
6. A life story tells every record in its lane and no other, each with its source, and every stray or clashing record is listed as in doubt.
7. No birth range makes a spouse or a parent younger than 12, unless that record states a number or a band.
8. No single key loses anything that I typed into a record.
9. A stray is never suggested for a lane where its age and another record's fit only in an impossible order.
10. A vaguer date on one of two records, or more tolerance, never makes them clash.

## Other rules
- A second spouse is a contradiction until the lane has a record entered as a *remarriage* to that spouse, dated between the two. So a widower whose second wedding was never found stays flagged.
- A change of place isn't a contradiction, since people move. Places clash only where one life couldn't have both. A place of baptism isn't taken for a birthplace.
- The baptism of an ancestor's child is a kind of record of its own, since it names a parent and a spouse.
- A record may be put where it clashes. It's then flagged, and listed as in doubt.
- A record needs a source, and a date with at least a four-digit year. `3/4/1851` is refused as ambiguous.
- A vague date, such as `1851`, may mean any of its days. It gets the benefit of the doubt against each other record, and for each kind of clash, separately, except that the ages and the order must fit on the same days.
- Ages that fit only out of order aren't given as a reason if the pair already clashes by its ages or its order. They are if it clashes by anything else, such as its places. They don't narrow a birth range. The limits for a record with no age count as its age here too.
- Years begin on 1 January, so an Old Style date such as 12 Feb 1731/2 is typed as 1732. Every fourth year has a 29 February.
- An age is completed years, a band (`40-44`, as for the rounded ages of the 1841 census), `full` (21 or more) or `minor`. Ages and the tolerance go up to 200.
- The tolerance starts at 2 years. It widens a stated age both ways, but never puts a birth after its record.
- A baptism with no age and no spouse counts as stating the age 0. With a spouse, it allows 12 to 110.
- A record shows a spouse or a parent if it's a marriage, a remarriage or a child's baptism, or if it names a spouse, whatever its kind. Anything typed as the spouse counts as a name, even `?`.
- If such a record gives no age, `minor` or `full`, the person was at least 12 on its date. On any record that gives no age, `minor` or `full`, apart from an infant's baptism, the person was at most 110. The tolerance doesn't widen those limits, and a stated number or band overrides them.
- Birth ranges are worked out in days. The board shows their years, and the story their days.
- Two spouses agree if one name has all the words of the other, ignoring case, punctuation and a final word that is the shared surname, unless that is the whole name. Places agree likewise, by the parts between commas. A blank agrees with anything, and another spelling doesn't.
- Every stray fits an empty lane, and may fit a lane that already has clashes.
- A record keeps its number, and a deleted record's isn't reused. Lanes are numbered again when one is removed.
- Undo goes back to the start of the run, and there's no redo. Before it takes back the adding or the correcting of a record, it shows that record and asks. Only `y` and Esc answer. Undoing the adding of a record frees its number.
- Esc is the only key that cancels a record, and a key pressed with Alt or Option isn't taken for it. It asks first if the form differs at all from how it opened, even by its kind or a space. Only `y` and Esc answer, and Esc goes back to the same place in the form.
- Ctrl-C quits, except in the form and at its question.
- A folder can be open in one window at a time. One that has reports but no records.json is refused.
- A failed save is shown and tried again. If it still fails on quitting, the records are printed.
- A records.json that's changed or replaced from outside while the program runs isn't saved over. Saves fail until it's moved aside, and the next start reads it if it isn't.
