// The page that ? opens.
import ./reports { Block }

pub const page: List<Block> = [
  :heading("Keys"),
  :paragraph("""
    arrows  choose a record            n  add a lane for a person
    a       add a record               r  rename this lane
    e       edit it                    X  remove this lane
    x       delete it                  t  change the shared name
    1 to 9  move it to that lane       s  read the life story
    0       move it to the strays      d  list the records in doubt
    Enter   compare it with each lane  u  undo
    + -     change the tolerance       q  quit (all is saved as you go)
    >       move each stray that shows just one lane, such as →2, to that lane
    """),
  :gap,
  :heading("Marks"),
  :paragraph("""
    →1,3    This stray adds no contradiction to lane 1, or to lane 3.
    ~2      It fits several lanes, and lane 2 is the likeliest.
    many    It fits four lanes or more.
    none    It fits no lane, so it may be about someone else.
    !       This record clashes with another in its lane.
    ?       This child's baptism is close to another in its lane.
    """),
  :gap,
  :paragraph(
    "A row gives a record's year and kind, and then its age, spouse and place if there's room. The kinds are bap (baptism), mar (marriage), rem (remarriage), chd (a child's baptism), cen (census) and bur (burial)."
  ),
  :gap,
  :paragraph(
    "In each lane that it fits, a stray gains a point for each of father, mother, spouse, trade and a child that agrees with a record there. It loses one for a close baptism. The likeliest lane has at least 1, and more than any other. That's a hint, and can be wrong."
  ),
  :gap,
  :paragraph(
    "Children's baptisms are close if they're 1 to 239 days apart. That often means two fathers, but a child may be baptised late, so it's a caution and no clash."
  ),
  :gap,
  :paragraph(
    "The > key leaves a stray if its only lane is empty, or if it would clash with another that has just moved there. One u takes back all that it did."
  ),
  :gap,
  :heading("When a flag seems wrong"),
  :paragraph(
    "Ages: the tolerance is how many years a stated age may be out. A baptism with no age, spouse or children is taken for an infant's, so give the age of anyone older. A spouse or a parent is at least 12, unless the record gives a number or a band."
  ),
  :gap,
  :paragraph("Spouses: enter a later wedding as a remarriage, and it explains the new name."),
  :gap,
  :paragraph(
    "Parents: Father and Mother are this person's own, even on a child's baptism, where the child goes under Children."
  ),
  :gap,
  :paragraph(
    "Spellings: Mary agrees with Mary Cole, but Ann doesn't agree with Anne. Choose one spelling of each name and place, and keep the clerk's in the note."
  ),
]
