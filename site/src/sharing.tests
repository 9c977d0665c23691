import json
import test_tabs { BrowserTab, css, wait }
import ./helpers {
  click_at, delete_slope, drag, listed, make_slope, make_tub, moods, open_game, readout_at, share,
  store_own_slopes, title, visit_own,
}

with test_tabs

const unplayable = "That link isn't a slope that can be played."

// These are Tub with par 1, forged with good checksums as rules/link.tests does it.
const cold_spring = "/#gu2Ch6tYV4PfMOVEaE5DVHVig34KwhS-YqEC1tN41YLHQIRtGMgKgt8nRHwEAGCiBE"
  + "YQbBnfMFA7gt8nRHwBAxmkAURHb3JvwM3Fgt8nRHwHAxmaAUNVbWXAzcVBNBsVqAP0"

const shared_stone = "/#gu2Ch6tYWIPfMOVEaE5DVHVig34KwhS-YqEC1tN41YLHQIRtGcwBCoLfJ0R8BABgog"
  + "RGEGwZ3zBQO4LfJ0R8AQMZpAFER29yb8DNxYLfJ0R8AQMZmgFDVW1lwM3FQTQbidbu4Q"

// Solves it with a pool at (1,4).
fn share_tub(maker: BrowserTab) -> Text {
  make_tub(maker)
  maker.click("Carve")
  click_at(maker, 1, 4)
  share(maker)
}

fn make_and_solve_tub(maker: BrowserTab) {
  make_tub(maker)
  expect title(maker) == ["Tub", "0 carvings, no par yet"]
  maker.click("Share")
  expect maker.is_visible("Solve this slope first, and then you can share it.")
  expect maker.copied() is none
  maker.click("Dismiss")
  maker.click("Carve")
  for column in [5, 4] { click_at(maker, 1, column) }
  expect moods(maker) == List.filled(2, "Blissful at 40.9°.")
  expect title(maker)[1] == "2 carvings, par 2"
  click_at(maker, 1, 5)
  expect moods(maker)[0] == "Blissful at 42.8°." and title(maker)[1] == "1 carving, par 1"
  click_at(maker, 1, 5)
  expect title(maker)[1] == "2 carvings, par 1"
}

fn play_as_friend(friend: BrowserTab, link: Str) {
  expect title(friend) == ["Tub", "0 carvings, par 1"] and listed(friend) == ["Tub Received, par 1"]
  click_at(friend, 2, 4)
  expect moods(friend)[0] == "Blissful at 42°." and friend.is_visible("Received, solved in par")
  friend.click("First Soak")
  friend.reload()
  expect title(friend)[0] == "First Soak"
  friend.visit(link)
  expect title(friend) == ["Tub", "1 carving, par 1"]
  expect listed(friend) == ["Tub Received, par 1, solved in par"]
  expect not friend.is_visible("Shape") and not friend.is_visible("Rename this slope")
  make_slope(friend, "My tub", copy_of: "Tub")
  expect title(friend) == ["My tub", "0 carvings, no par yet"] and friend.is_visible("Crag")
}

fn reshape_tub(maker: BrowserTab) {
  maker.click("Shape")
  maker.click("Crag")
  click_at(maker, 1, 4)
  expect title(maker)[1] == "1 carving, no par yet"
  expect readout_at(maker, 1, 5) == "A dry pool. No water reaches it."
  maker.click("Undo")
  expect title(maker)[1] == "2 carvings, par 1"
  click_at(maker, 6, 0)
  expect title(maker)[1] == "2 carvings, par 2" and maker.is_visible("2 of 2 content")
  maker.click("Carve")
  click_at(maker, 1, 5)
  maker.click("Shape")
  maker.click("Change")
  click_at(maker, 0, 4)
  maker.type("Degrees", "60")
  maker.press("enter")
  expect moods(maker) == List.filled(2, "Waiting on the rim. 56° is too hot.")
  expect title(maker)[1] == "1 carving, no par yet"
}

fn rename_and_delete_tub(maker: BrowserTab) {
  maker.click("First Soak")
  drag(maker, (4, 4), (4, 5))
  wait(2s)
  visit_own(maker, 1)
  maker.click("Rename this slope")
  maker.type("Name", "First Soak")
  maker.click("Rename")
  maker.reload()
  expect title(maker) == ["First Soak", "1 carving, no par yet"]
  minerals = first_soaks_minerals(maker)
  delete_slope(maker)
  expect title(maker) == ["First Soak", "2 carvings, par 2"] and listed(maker).is_empty()
  expect maker.is_visible("First Soak, solved in par")
  expect first_soaks_minerals(maker) == minerals and minerals.contains("coral")
}

fn first_soaks_minerals(tab: BrowserTab) -> Text {
  json.parse(tab.stored(:local, "minerals") else "").at("by_slope").at("First Soak").json()
}

test "Tub is made, shared, reshaped, renamed and deleted, and the friend's stays as it was" {
  set_time_limit(240s)
  maker = open_game(frame_rate: 2)
  make_and_solve_tub(maker)
  link = share(maker)
  friend = open_game(address: link, browser: "friend", frame_rate: 2)
  play_as_friend(friend, link)
  reshape_tub(maker)
  rename_and_delete_tub(maker)
  friend.visit(link)
  expect title(friend) == ["Tub", "1 carving, par 1"] and moods(friend)[0] == "Blissful at 42°."
}

test "a mangled or forged link adds nothing, and the page says so once" {
  set_time_limit(120s)
  tab = open_game(frame_rate: 2)
  link = share_tub(tab)
  saved = tab.stored(:unsent, "progress")
  for bad in [link.first_bytes(link.size - 10), cold_spring, shared_stone, "/#%E0%A4%A"] {
    tab.visit(bad)
    expect tab.is_visible(unplayable) and tab.stored(:unsent, "progress") == saved
    tab.reload()
    expect not tab.is_visible(unplayable) and title(tab) == ["Tub", "1 carving, par 1"]
  }
}

test "a received slope keeps its par when it's beaten, and shares the link that it came by" {
  set_time_limit(120s)
  maker = open_game()
  make_tub(maker)
  maker.click("Carve")
  drag(maker, (1, 4), (1, 5))
  link = share(maker)
  friend = open_game(address: link, browser: "friend", frame_rate: 2)
  click_at(friend, 2, 4)
  expect friend.texts(css(".triumph")) == ["Everyone is warm. You beat par by 1!"]
  expect title(friend)[1] == "1 carving, par 2" and share(friend) == link
  wait(2s)
  expect (friend.stored(:local, "minerals") else "").contains("coral")

  // Once it's deleted, the link gives it afresh.
  delete_slope(friend)
  friend.visit(link)
  expect title(friend)[1] == "0 carvings, par 2" and listed(friend) == ["Tub Received, par 2"]
}

test "a maker who opens their own link gets a second slope, and Undo doesn't follow them to it" {
  set_time_limit(120s)
  tab = open_game()
  tab.visit(share_tub(tab))
  expect listed(tab) == ["Tub Made, par 1", "Tub Received, par 1"]
  expect title(tab)[1] == "0 carvings, par 1" and tab.is_disabled("Undo") and tab.address() == "/"
}

test "with fifty slopes, a new link is refused, but one that was opened before still works" {
  set_time_limit(120s)
  link = share_tub(open_game())
  friend = open_game(browser: "friend", frame_rate: 2)
  store_own_slopes(friend, 50, "Old")
  friend.visit(link)
  refusal = "You have 50 slopes already. Delete one to make room. Then open the link again."
  expect friend.is_visible(refusal) and title(friend)[0] == "Old"
  friend.click("Dismiss")
  delete_slope(friend)
  for _ in 0..2 {
    friend.visit(link)
    expect title(friend)[0] == "Tub" and not friend.is_visible(refusal)
    friend.click("First Soak")
  }

  expect listed(friend).size == 50
}
