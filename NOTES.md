# Notes

## Open questions
SPEC.md leaves these open. Each says what the program does for now.

- **Is a second spouse a contradiction?** It is, until the lane has a record entered as a *remarriage* to that spouse, dated between the two. So a widower whose second wedding was never found stays flagged.
- **Is a change of place a contradiction?** No, since people move. Places clash only where one life couldn't have both. A place of baptism isn't taken for a birthplace.
- **Do "baptisms" include those of the ancestor's children?** Yes, as a kind of their own, since they name a parent and a spouse.
- **May she put a record where it clashes?** Yes. The program flags it and lists it as in doubt, but the judgment is hers.

## Rules that must always hold
1. A record belongs to at most one person.
2. Each birth range is exactly the overlap allowed by that lane's records and my chosen tolerance.
3. A stray is suggested for a lane only when it adds no contradiction.
4. Every clash of spouses, places or dates in a lane is flagged.
5. Nothing that I typed is lost or altered, unless I change or delete it myself.
6. A life story tells every record in its lane and no other, each with its source, and every stray or clashing record is listed as in doubt.
