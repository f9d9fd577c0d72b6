test "the lowest is the least of the keys, and is in its slot" (
  first: Int,
  rest: List<Int>,
  later: List<Int>,
) {
  var keys: List<Int> = [first]
  keys.extend(rest)
  var tournament = Tournament.of(keys)
  for key in later {
    lowest = tournament.lowest()
    expect lowest.key == keys.min() and keys[lowest.slot] == lowest.key
    keys[lowest.slot] = key
    tournament.replace_lowest(key)
  }

  expect tournament.lowest().key == keys.min()
}
