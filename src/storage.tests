test "a study reads back as it was saved" (study: Study) {
  expect json.decode_saved<Study>(encode(study)) == study
}
