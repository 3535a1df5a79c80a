import system { FakeDisk }
import ./helpers { forty_children, two_men }

test "a study reads back as it was saved" (study: Study) {
  expect json.decode_saved<Study>(encode(study)) == study
}

test "a power cut during a save leaves the old study or the new"
    with Fs, Disk, FileInfo, FileControl = FakeDisk.new() {
  var changed = two_men()
  changed.move(4, 1)
  io.make_folders("hale")
  var own = OwnVersions.new(none)
  save("hale", Board.new(two_men()), edit own)

  Disk.power_loss_after = each(0..16)
  var is_saved = true
  save("hale", Board.new(changed), edit own) catch _ { is_saved = false }
  Disk.restart(each(0..10))
  found = load("hale")
  expect found == changed or (not is_saved and found == two_men())
}

test "the saved reports reach the end of a long lane"
    with Fs, Disk, FileInfo, FileControl = FakeDisk.new() {
  var study = forty_children(37, 39)
  study.move(39, none)
  io.make_folders("hale")
  var own = OwnVersions.new(none)
  save("hale", Board.new(study), edit own)

  stories = io.read_text("hale/life-stories.txt")
  for number in 1..=40 {
    expect stories.count("[#{number}]\n") == if number == 39 { 0 } else { 1 }
    expect stories.contains("[#{number}] the child's baptism register\n") == (number != 39)
  }

  doubts = io.read_text("hale/in-doubt.txt")
  expect doubts.contains("\n#39 child's baptism, 1839\n")
  expect doubts.contains("#38 (1838 child's baptism) and #40 (1840 child's baptism)")
}

test "a backup that's put back isn't saved over, though this run once wrote it"
    with Fs, Disk, FileInfo, FileControl = FakeDisk.new() {
  io.make_folders("hale")
  var own = OwnVersions.new(none)
  save("hale", Board.new(two_men()), edit own)
  save("hale", Board.new(Study.new("Ann Roe")), edit own)

  io.save("hale/records.json", encode(two_men()))
  expect save("hale", Board.new(Study.new("Jane Roe")), edit own) fails Replaced {}
  expect load("hale") == two_men() and io.read_text("hale/in-doubt.txt").contains("Ann Roe")
}
