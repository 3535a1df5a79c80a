import ./boards { Board }
import ./helpers { record, two_men }

test "an objection names the other record and every reason" {
  board = Board.new(two_men())
  stray = board.strays[0]
  expect board.objections(stray, 0).map(against => objection(stray.record, against, 2)) == [
    "#1 (1803 baptism): born 1817–1822 against 1800–1803",
    "#2 (1851 census): born 1817–1822 against 1801–1806; spouse Ann against Mary",
  ]
}

test "a near miss is explained in days" {
  expect explain(:ages, record(:census, "30 Mar 1851", "45"), record(:baptism, "3 Feb 1803"), 2)
    == "born by 3 February 1803, yet not before 31 March 1803"
}

test "what a record leaves out isn't mentioned" {
  entries = two_men().entries
  expect facts(entries[1]) == "#2 census, 30 March 1851, aged 47, spouse Mary, born at Ashby"
  expect facts(entries[4]) == "#5 burial, May 1870"
}
