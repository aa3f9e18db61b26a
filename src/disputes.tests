test "a term has six different disputes" (seed: u32) {
  names = Round.all.map(round => for_meeting(seed, Int(round)).name)
  expect Set.of(names).size == 6
}
