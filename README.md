# Same Name, Different People

A full-screen terminal program for sorting old records among ancestors who share a name. Type in baptisms, marriages, census entries and burials, and move each into a person's lane. It narrows each birth from the stated ages, flags clashing spouses, places and dates, and suggests lanes for the strays.

    Strays              │1 weaver      │2 farmer      │3 smith       │4 labourer
    12 to sort          │born 1800–1803│born 1796–1798│born 1819–1821│born 1821–1823
    1828 chd Elizab… →2 │ 1803 bap     │ 1798 bap     │ 1821 bap     │ 1823 bap
    1832 chd Mary    →1 │ 1826 mar Mary│ 1822 mar Eli…│ 1841 cen 20-…│ 1841 cen 15-…
    1832 bur 0     none │ 1827 chd Mary│ 1823 chd Eli…│!1844 mar Mary│ 1847 mar Sus…

## Running it

    stet build
    tmp/main --example practice    # four John Hales and sixty records, one of them misplaced
    tmp/main my-family             # a study of your own, kept in the folder my-family

| Key | What it does |
|-|-|
| arrows | Choose a record |
| `a`, `e`, `x` | Add, edit or delete a record |
| `n`, `r`, `X` | Add, rename or remove a lane |
| `1` to `9`, `0` | Move the record to that lane, or back to the strays |
| Enter | Compare the record with every lane, and move it to any |
| `+`, `-` | Change the tolerance: how many years a stated age may be out |
| `s`, `d` | Read the life stories, or the records in doubt |
| `t`, `u`, `?`, `q` | Change the shared name, undo, get help, quit |

Every change is saved at once. The folder holds `records.json`, which is your work, `life-stories.txt`, with a sourced story for each lane, and `in-doubt.txt`. The last two are rewritten each time, so copy them before you edit them.

A change takes about 0.01 s with sixty records, half a second with a thousand, and six seconds with five thousand.

## What gets flagged

Two records in one lane clash if they have:

- ages that no one birthday suits, where a spouse or a parent is at least 12 unless the record states a number or a band
- different dates or places for a baptism, a first marriage or a burial
- two entries in the same year's census
- anything after a burial, except a child's baptism within a year
- a first marriage after a remarriage, or after a census that names a spouse
- different spouses, with no remarriage to the later one in between
- different birthplaces, or different places on the same day

## What's proved, and what's tested

Proved, for every input:

- No record is in two lanes, or both in a lane and among the strays.
- A lane's birth range holds exactly the days that every one of its records allows at your tolerance. Raising the tolerance never rules a day out.
- No birth range makes a spouse or a parent younger than 12 on a record's date, at any tolerance, unless that record states a number or a band. That covers marriages, remarriages, children's baptisms and any record that names a spouse. A vague date, such as 1790, counts as its last day.
- A stray is suggested for a lane exactly when it would clash with nothing there, and moving it makes no new clash between the others.
- A lane's list of clashes has every pair that the checks above reject, and no other. A lane with no clash has a possible birthday, and nothing but a child's baptism can follow a burial without one.
- Adding, moving, correcting or deleting a record leaves the other records as they were, and removing a lane loses none.

Only tested: the rest of what those checks reject, the matching of names and places, reading typed dates and ages, the screen and its keys, undo, the stories and the list of doubts, and saving, which is tried with a full disk, a power cut and a second window.

Checked at each start: a damaged `records.json`, such as one that lists a record's number twice, is refused and left as it is.
