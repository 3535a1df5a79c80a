import system { FakeDisk }
import ./helpers { two_men }

test "a study reads back as it was saved" (study: Study) {
  expect json.decode_saved<Study>(encode(study)) == study
}

test "a power cut during a save leaves the old study or the new"
    with Fs, Disk, FileInfo, FileControl = FakeDisk.new() {
  var changed = two_men()
  changed.move(4, 1)
  io.make_folders("hale")
  save("hale", Board.new(two_men()))

  Disk.power_loss_after = each(0..16)
  var is_saved = true
  save("hale", Board.new(changed)) catch _ { is_saved = false }
  Disk.restart(each(0..10))
  found = load("hale")
  expect found == changed or (not is_saved and found == two_men())
}
