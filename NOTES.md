# Notes

## Open questions
None.

## Rules that must always hold
1. A record belongs to at most one person.
2. Each birth range is exactly the overlap allowed by that lane's records and my chosen tolerance.
3. A stray is suggested for a lane only when it adds no contradiction, so `>` never adds one. Nor is it suggested where its age and another record's fit only in an impossible order.
4. Every clash of spouses, parents, places or dates in a lane is flagged.
5. Nothing that I typed is lost or altered, unless I change or delete it myself. No single key loses anything that I typed into a record.
6. A life story tells every record in its lane and no other, each with its source, and every stray or clashing record is listed as in doubt.
7. No birth range makes a spouse or a parent younger than 12, unless that record states a number or a band.
8. A vaguer date on one of two records, or more tolerance, never makes them clash.
9. A lane is called likeliest only if the stray fits it and scores more there than in every other lane that it fits. Every record cited for a point is in that lane, and earns or loses that point.
10. Trades and close baptisms never change a birth range, a clash or which lanes a stray fits.
11. An older study opens with every record unaltered and in its lane, and is judged by today's rules.
12. `>` moves a stray only to the one lane that its row showed. It never moves a record that's already in a lane, and alters no record. One `u` takes back all that one `>` did, and nothing else.
13. If the program quits with no complaint, records.json holds what was on my screen. It never saves over a file that was changed from outside.
14. A character that doesn't show never changes whether two names, places or trades agree.
15. A hyphenated shared surname gives the same clashes and points as a plain one would in its place.

## Other rules
These are the ones that neither SPEC.md nor README.md gives.

### Records and dates
- A record needs a source with something to see, and a date with at least a four-digit year. `3/4/1851` is refused as ambiguous. Years begin on 1 January, so 12 Feb 1731/2 is typed as 1732.
- A record keeps its number. A deleted record's isn't reused, but undoing the adding of a record frees its number. Lanes are numbered again when one is removed.
- A record may be put where it clashes, and a stray may fit a lane that already has clashes.
- A vague date gets the benefit of the doubt for each kind of clash separately, except that the ages and the order must fit on the same days. The limits for a record with no age count as its age there. That reason is left out only if the pair already clashes by its ages or its order.

### Ages
- An age is completed years, a band such as `40-44`, `full` (21 or more) or `minor`. Ages and the tolerance go up to 200.
- The tolerance starts at 2 years. It widens a stated age both ways, but never puts a birth after its record, and doesn't widen the limits of 12 and 110.
- A record shows a spouse or a parent if it's a marriage, a remarriage or a child's baptism, or if anything shows under Spouse or Children, even `?` or "Mrs Hale". Children don't show a marriage.
- A baptism is an infant's if it has no age, no spouse and no children.

### Names and places
- A change of place is no clash, since people move. A place of baptism isn't taken for a birthplace.
- A name that begins with the shared surname and a comma is turned round even after Mr, Mrs or `?`, so "Mrs Hale, Mary" counts as "Mary Hale". It's still shown as typed.
- Any dash counts as a hyphen in the shared surname. Its words count as that surname wherever they come together in order, unless a comma or `?` is between them. So "Lloyd Jones" is never a Mr Jones named Lloyd, and "LloydJones" is another spelling.
- An accent or a prime that's typed by itself, as in "O´Neil" or "O′Neil", counts as an apostrophe.
- A word that comes twice in a trade need only come once in the other.
- The characters that don't show are Unicode's ignorable, format and control characters, apart from white space. A line with nothing to see that an older version saved stays in the file until that record's form is saved.

### Hints
- Close baptisms are counted in the program's own calendar, with its extra leap days. A pair is listed as close even if it also clashes.
- A child's name on a child's baptism can earn a point against any other kind of record.
- Only strays are scored. An empty lane scores 0, and counts as one of the lanes that a stray fits. A stray that fits just one lane still shows its points there.
- A stray that `>` holds back for a clash still moves if a remarriage further down the column moves too, and explains that clash.

### Keys
- After `>`, the cursor stays on its record, or on the same row of the strays if that record has moved.
- Enter starts at a placed record's own lane. For a stray with no likeliest lane, it starts at the first that fits, or else at lane 1.
- Only Ctrl-Y and Esc answer a question, so no typed word can. Undo's question shows the record, and Esc at the form's question goes back to the same place in the form.
- Esc is the only key that cancels a record, and a key pressed with Alt or Option isn't taken for it. Any difference in the form makes it ask, even the kind or a space. Keys that edit a line, such as Backspace and Ctrl-U, don't ask.
- `=` does the same as `+`.
- Ctrl-C quits, except in the form and at its question.

### Saving
- A folder can be open in one window at a time. One that has reports but no records.json is refused.
- records.json is looked at every two seconds, before each save and on quitting. It counts as changed from outside unless it holds the same study, however that's laid out.
- A failed save is shown and tried again, so it works once a changed file is put right. If it still fails on quitting, the records are printed. A missing folder isn't made again, so that's a failed save too.
