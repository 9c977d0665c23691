import test_tabs { BrowserTab, wait }
import ./helpers { click_at, open_game, readout_at, title }

with test_tabs

fn open_slowly() -> BrowserTab {
  tab = open_game()
  tab.set_frame_rate(1)
  tab
}

// The columns of the lowest level that have a pool.
fn pools_in(tab: BrowserTab) -> List<Int> {
  List.filled_by(9, column => column).filter(column => {
    described = readout_at(tab, 6, column)
    described.starts_with("A dry pool") or described.starts_with("Bath")
  })
}

fn expect_pools(tabs: [BrowserTab], columns: [Int]) {
  for tab in tabs { expect pools_in(tab) == columns }
  for tab in tabs {
    tab.reload()
    tab.set_frame_rate(1)
    expect title(tab)[1] == "{columns.size} carvings, par 2"
  }
}

test "a tab whose save failed adds its pools to those that another tab has saved since" {
  set_time_limit(120s)
  first = open_slowly()
  click_at(first, 6, 0)
  second = open_slowly()
  first.set_storage_full(true)
  click_at(first, 6, 2)
  first.click("Dismiss")
  first.set_storage_full(false)
  click_at(second, 6, 6)
  wait(20s)
  click_at(first, 6, 3)
  wait(1s)
  expect_pools([first, second], [0, 2, 3, 6])
}

test "when both tabs' saves have failed, both are saved once there's room" {
  set_time_limit(120s)
  first = open_slowly()
  click_at(first, 6, 0)
  second = open_slowly()
  for tab in [first, second] { tab.set_storage_full(true) }
  click_at(first, 6, 2)
  click_at(second, 6, 6)
  for tab in [first, second] { tab.set_storage_full(false) }
  wait(20s)
  expect_pools([first, second], [0, 2, 6])
}
