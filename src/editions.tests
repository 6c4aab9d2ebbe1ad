// test/sweep.sh tries the large archives, which take the plain search too long for a test.
test "each edition's search finds what the plain one does" {
  edition = each(Edition.all)
  capacity = each(1, 3)
  expect explore(edition, capacity) == plain_explore(edition, capacity)
}
