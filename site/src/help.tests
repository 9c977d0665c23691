import test_tabs { css, role }
import ./helpers { open_game }

with test_tabs

test "the help opens and closes" {
  tab = open_game()
  tab.click("How it works")
  expect tab.is_visible(role(:dialog, "The rules"))
  tab.press("escape")
  expect not tab.is_visible(role(:dialog, "The rules"))
}

test "the help gives the rules that a player can't guess" {
  tab = open_game()
  tab.click("How it works")
  for rule in [
    "A monkey on the rim holds its seat, and counts as company.",
    "Trickles run under crags.",
    "Of two spillways that cross, that's the one that starts further left.",
    "A monkey whose stone is in a scalding stream can step off to either bank.",
  ] {
    expect tab.has_text(role(:dialog, "The rules"), rule)
  }
}

test "the help explains making and sharing" {
  tab = open_game()
  tab.click("How it works")
  for words in ["“Make a slope” starts from", "In Shape, place crags", "“Share” copies a link"] {
    expect tab.has_text(role(:dialog, "The rules"), words)
  }
}

test "the help explains Mirror" {
  tab = open_game()
  tab.click("How it works")
  expect tab.has_text(css(".help"), "“Mirror”, in Shape, flips the slope")
}

test "the help lists the keys for carving" {
  tab = open_game()
  tab.click("How it works")
  expect tab.texts(css(".help dt"))
    == ["Pool", "Spillway", "Fall", "Fill in", "Undo", "Redo", "Cancel a drag"]
}
