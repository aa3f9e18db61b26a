// The moves at the desk, and what it says of them.
import ./player { owed_a_vote_by_pruitt, seated }

test "d says that the deals for the decoy that left are off" {
  var player = seated(6)
  expect player.notice_after("d1p3pd")
    == "With a straight face, you introduce “Put a telephone in it”. Your deals for X are off."
  expect player.press("").contains("Favors ●●●●")
  expect player.notice_after("3pd")
    == "You put the decoy back in your drawer. Your deal for Y is off."
}

test "d keeps a deal for another motion, and doesn't say that it's off" {
  var player = seated(6)
  expect not player.notice_after("1pd").contains("off")
  expect player.notice_after("d") == "With a straight face, you introduce “Put a telephone in it”."
  expect player.press("").contains("Deal: backs ★ for 1 favor")
}

test "d says that a vote that was called in for the decoy is off, and it's still owed" {
  var player = owed_a_vote_by_pruitt()
  expect player.notice_after("1sd1cd").ends_with("”. Your deal for X is off.")
  expect player.press("").contains("Owes a vote (c); asks 1 favor")
}
