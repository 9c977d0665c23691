import test_tabs { BrowserTab, css, wait }
import ./helpers {
  click_at, delete_slope, drag, listed, make_slope, make_solved_tub, make_tub, moods, open_game,
  rename_slope, share, store_own_slopes, title,
}

with test_tabs

const unplayable = "That link isn't a slope that can be played."

// These are Tub with par 1, forged with good checksums as rules/link.tests does it.
const cold_spring = "/#gu2Ch6tYV4PfMOVEaE5DVHVig34KwhS-YqEC1tN41YLHQIRtGMgKgt8nRHwEAGCiBE"
  + "YQbBnfMFA7gt8nRHwBAxmkAURHb3JvwM3Fgt8nRHwHAxmaAUNVbWXAzcVBNBsVqAP0"

const shared_stone = "/#gu2Ch6tYWIPfMOVEaE5DVHVig34KwhS-YqEC1tN41YLHQIRtGcwBCoLfJ0R8BABgog"
  + "RGEGwZ3zBQO4LfJ0R8AQMZpAFER29yb8DNxYLfJ0R8AQMZmgFDVW1lwM3FQTQbidbu4Q"

// Solves it with a row of `par` pools from (1,4).
fn share_tub(maker: BrowserTab, par: Int = 1) -> Text {
  make_tub(maker)
  maker.click("Carve")
  drag(maker, (1, 4), (1, 3 + par))
  share(maker)
}

test "a slope can't be shared until it has a par" {
  set_time_limit(120s)
  maker = open_game(frame_rate: 2)
  make_tub(maker)
  expect title(maker) == ["Tub", "0 carvings, no par yet"]
  maker.click("Share")
  expect maker.is_visible("Solve this slope first, and then you can share it.")
  expect maker.copied() is none
}

test "a link gives a friend the slope and its par, and none of its carvings" {
  set_time_limit(120s)
  maker = open_game(frame_rate: 2)
  make_solved_tub(maker)
  friend = open_game(address: share(maker), browser: "friend", frame_rate: 2)
  expect title(friend) == ["Tub", "0 carvings, par 1"] and listed(friend) == ["Tub Received, par 1"]
  click_at(friend, 2, 4)
  expect moods(friend)[0] == "Blissful at 42°." and friend.is_visible("Received, solved in par")
}

test "a reload doesn't open a link again, and opening it again goes to the slope that it added" {
  set_time_limit(120s)
  link = share_tub(open_game(frame_rate: 2))
  friend = open_game(address: link, browser: "friend", frame_rate: 2)
  click_at(friend, 2, 4)
  friend.click("First Soak")
  friend.reload()
  expect title(friend)[0] == "First Soak"
  friend.visit(link)
  expect title(friend) == ["Tub", "1 carving, par 1"]
  expect listed(friend) == ["Tub Received, par 1, solved in par"]
}

test "a received slope can't be shaped or renamed, but a copy of it can be shaped" {
  set_time_limit(120s)
  link = share_tub(open_game(frame_rate: 2))
  friend = open_game(address: link, browser: "friend", frame_rate: 2)
  click_at(friend, 2, 4)
  expect not friend.is_visible("Shape") and not friend.is_visible("Rename this slope")
  make_slope(friend, "My tub", copy_of: "Tub")
  expect title(friend) == ["My tub", "0 carvings, no par yet"] and friend.is_visible("Crag")
}

test "a friend's slope stays as it was when its maker reshapes, renames and deletes theirs" {
  set_time_limit(120s)
  maker = open_game(frame_rate: 2)
  link = share_tub(maker)
  friend = open_game(address: link, browser: "friend", frame_rate: 2)
  click_at(friend, 2, 4)
  make_slope(friend, "My tub", copy_of: "Tub")
  maker.click("Shape")
  maker.click("Crag")
  click_at(maker, 2, 4)
  rename_slope(maker, "First Soak")
  delete_slope(maker)
  friend.visit(link)
  expect title(friend) == ["Tub", "1 carving, par 1"] and moods(friend)[0] == "Blissful at 42°."
}

test "a received slope that's solved over par leads nowhere, and stays solved in the list" {
  set_time_limit(120s)
  link = share_tub(open_game(frame_rate: 2))
  friend = open_game(address: link, browser: "friend", frame_rate: 2)
  drag(friend, (1, 4), (1, 5))
  expect moods(friend) == List.filled(2, "Blissful at 40.9°.")
  expect friend.texts(css(".triumph")) == ["Everyone is warm. Can you do it in 1 carving?"]
  expect listed(friend) == ["Tub Received, par 1, solved"]
  friend.click("Start over")
  expect listed(friend) == ["Tub Received, par 1, solved"]
  friend.reload()
  expect listed(friend) == ["Tub Received, par 1, solved"]
}

test "a received slope keeps its par when it's beaten, and shares the link that it came by" {
  set_time_limit(120s)
  link = share_tub(open_game(frame_rate: 2), par: 2)
  friend = open_game(address: link, browser: "friend", frame_rate: 2)
  click_at(friend, 2, 4)
  expect friend.texts(css(".triumph")) == ["Everyone is warm. You beat par by 1!"]
  expect title(friend)[1] == "1 carving, par 2" and share(friend) == link
}

test "once a received slope is deleted, with its work and minerals, its link gives it afresh" {
  set_time_limit(120s)
  link = share_tub(open_game(frame_rate: 2), par: 2)
  friend = open_game(address: link, browser: "friend", frame_rate: 2)
  click_at(friend, 2, 4)
  wait(2s)
  expect (friend.stored(:local, "minerals") else "").contains("coral")
  delete_slope(friend)
  friend.visit(link)
  expect title(friend)[1] == "0 carvings, par 2" and listed(friend) == ["Tub Received, par 2"]
}

test "a maker who opens their own link gets a second slope, and Undo doesn't follow them to it" {
  set_time_limit(120s)
  tab = open_game()
  tab.visit(share_tub(tab))
  expect listed(tab) == ["Tub Made, par 1", "Tub Received, par 1"]
  expect title(tab)[1] == "0 carvings, par 1" and tab.is_disabled("Undo") and tab.address() == "/"
}

test "a mangled or forged link adds nothing, and the page says so once" {
  set_time_limit(120s)
  tab = open_game(frame_rate: 2)
  link = share_tub(tab)
  saved = tab.stored(:unsent, "progress")
  for bad in [link.first_bytes(link.size - 10), cold_spring, shared_stone, "/#%E0%A4%A"] {
    tab.visit(bad)
    expect tab.is_visible(unplayable) and tab.stored(:unsent, "progress") == saved
    tab.reload()
    expect not tab.is_visible(unplayable) and title(tab) == ["Tub", "1 carving, par 1"]
  }
}

const refusal = "You have 50 slopes already. Delete one to make room. Then open the link again."

test "with fifty slopes, a new link is refused until one is deleted" {
  set_time_limit(120s)
  link = share_tub(open_game(frame_rate: 2))
  friend = open_game(browser: "friend", frame_rate: 2)
  store_own_slopes(friend, 50, "Old")
  friend.visit(link)
  expect friend.is_visible(refusal) and title(friend)[0] == "Old"
  friend.click("Dismiss")
  delete_slope(friend)
  friend.visit(link)
  expect title(friend)[0] == "Tub" and not friend.is_visible(refusal)
}

test "with fifty slopes, a link that was opened before still works" {
  set_time_limit(120s)
  link = share_tub(open_game(frame_rate: 2))
  friend = open_game(browser: "friend", frame_rate: 2)
  store_own_slopes(friend, 49, "Old")
  friend.visit(link)
  friend.click("First Soak")
  friend.visit(link)
  expect title(friend)[0] == "Tub" and not friend.is_visible(refusal)
  expect listed(friend).size == 50
}
