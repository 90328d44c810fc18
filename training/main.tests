// These answers come from the package as it was before any tuning.
test "a run reads the same bytes in the same order as it always has" {
  expect train(Settings { scenes: 3, objects: 300, episodes: 2 }).0
    == "119 chunks, checksum 8d9090d8465d6cba"
  expect train(Settings { scenes: 1, objects: 1, episodes: 3 }).0
    == "2 chunks, checksum 5d7ffcffa2fd79d1"
}
