// The moves at the desk, and what it says of them.
import ../fixtures { motions }
import ../screens { columns, down, unboxed, up }
import ./player { Player, owed_a_vote_by_pruitt, seated }

// The words in the last 40 columns of a screen that's 120 by 24, down to the notice.
fn Player.sidebar_after(edit self, keys: Str) -> Text {
  rows = @screen_after(keys).lines()[1..21].map(row => columns(row, 80, 120))
  unboxed(rows.join(" "))
}

test "a sounding is used only on a member whose ranking is hidden" {
  var player = seated(6)
  expect player.notice_after("1s") == "You already know where Mr. Pruitt stands."
  expect player.press("").contains("Soundings ●●")
  expect player.notice_after("2s")
    == "You take Mrs. Bloom to tea. “Well, I'm not one to talk, but sit down.”"
  expect player.press("").contains("Soundings ●○")
}

test "the sidebar gives just a hidden member's favorite, until they're sounded out" {
  var player = seated(6)
  player.session.resize((120, 24))
  hidden = player.sidebar_after("2")
  expect hidden.ends_with(" 1. A A very small library Sound them out (s) for the rest.")
  known = player.sidebar_after("s")
  expect known.contains(" 1. A A very small library 2. Y Put a telephone in it 3. ")
  expect known.ends_with(" 6. X A nightclub") and not known.contains("Sound them out")

  player.session.resize((119, 24))
  expect not player.press("").contains("1. A A very small library")
}

test "a deal that takes more favors than are left is refused, and the earlier one stands" {
  var player = seated(6)
  expect player.press("3p" + down + down + up).contains("▸ B ")
  expect player.notice_after("6p") == "You haven't enough favors left for Lady Thistle."
  screen = player.screen_after("")
  expect screen.contains("Favors ●●○○")
  expect screen.lines().any(row => row.contains("Dr. Okafor") and row.contains("Deal: backs ★"))
}

test "the clerk names a roll call's winner even if it can't tell which motion that will face" {
  var player = seated(6)
  rows = player.screen_after("djjjjhh").lines().map(unboxed)
  expect player.desk().sitting.plan.agenda == motions("X★CBA")
  expect rows[3].starts_with("X ") and rows[3].ends_with(" takes the floor first")
  expect rows[5].starts_with("▸ C ") and rows[5].ends_with(" C wins either way")
}

test "d says that the deals for the decoy that left are off" {
  var player = seated(6)
  expect player.notice_after("d1p3pd")
    == "With a straight face, you introduce “Put a telephone in it”. Your deals for X are off."
  expect player.press("").contains("Favors ●●●●")
  expect player.notice_after("3pd")
    == "You put the decoy back in your drawer. Your deal for Y is off."
}

test "d keeps a deal for another motion, and doesn't say that it's off" {
  var player = seated(6)
  expect not player.notice_after("1pd").contains("off")
  expect player.notice_after("d") == "With a straight face, you introduce “Put a telephone in it”."
  expect player.press("").contains("Deal: backs ★ for 1 favor")
}

test "d says that a vote that was called in for the decoy is off, and it's still owed" {
  var player = owed_a_vote_by_pruitt()
  expect player.notice_after("1sd1cd").ends_with("”. Your deal for X is off.")
  expect player.press("").contains("Owes a vote (c); asks 1 favor")
}
