import test_tabs { css, open_tab, wait }
import ./helpers {
  click_at, color_at, drag, make_slope, moods, open_game, pixel_of, readout, share, title,
}
import ./rules/carving { Carving }
import ./rules/grid { Spot }
import ./rules/mountain { slopes }
import ./rules/outcome { Outcome }
import ./scene/colors { water_color }
import ./scene/layout { place }
import ./scene/monkeys { face_of }

with test_tabs

test "First Soak is solved as README.md shows" {
  tab = open_game()
  click_at(tab, 4, 4)
  expect readout(tab) == "Bath: 8 units at 44.9°, 2 of 2 seats taken."
  expect moods(tab)[0] == "Waiting on the rim. 44.9° is too hot."
  click_at(tab, 4, 5)
  expect readout(tab) == "Bath: 8 units at 42.4°, 3 of 4 seats taken."
  expect tab.is_visible("Everyone is warm. And you did it in par.")
  tab.click("Next slope")
  expect title(tab)[0] == "Scald and Snowmelt"
}

test "a slope is made and shared as README.md shows" {
  set_time_limit(120s)
  tab = open_game(frame_rate: 2)
  make_slope(tab, "Tub")
  click_at(tab, 0, 4)
  expect readout(tab) == "Stream: 10 units at 46°."
  tab.click("Monkey")
  click_at(tab, 0, 0)
  expect tab.texts(css(".who")) == ["Goro elder, likes 41°"]
  tab.click("Carve")
  click_at(tab, 1, 4)
  expect moods(tab) == ["Blissful at 42.8°."] and title(tab)[1] == "1 carving, par 1"
  expect title(open_game(address: share(tab), browser: "friend")) == ["Tub", "0 carvings, par 1"]
}

test "the backdrop is painted again when the window changes size" {
  tab = open_tab("/")
  tab.resize(1100, 700)
  wait(100ms)
  sky = tab.color_at(css("#backdrop"), 5, 5)
  expect sky.a == 255 and sky.b > sky.r
}

test "each spring is drawn in the color of its temperature" {
  tab = open_game()
  expect color_at(tab, place(0, 4).moved(-26, 1)) == water_color(520)
  expect color_at(tab, place(1, 8).moved(-26, 1)) == water_color(20)
  expect color_at(tab, place(3, 3)) == "clear"
}

test "the monkeys that get seats leave their stones, and come back when the pool goes" {
  tab = open_game()
  (goro, tetsu) = (place(2, 2).moved(0, -25), place(5, 1).moved(0, -25))
  click_at(tab, 4, 4)
  wait(3s)
  expect color_at(tab, goro) == "clear" and color_at(tab, tetsu) != "clear"
  tab.click("Undo")
  wait(3s)
  expect color_at(tab, goro) != "clear"
}

test "steam rises from the hot spring, and not from the meltwater" {
  tab = open_game()
  wait(200ms)
  (hot, cold) = (pixel_of(tab, place(0, 4).moved(0, -30)), pixel_of(tab, place(1, 8).moved(0, -30)))
  expect tab.color_at(css("#air"), hot.x, hot.y).a > 0
  expect tab.color_at(css("#air"), cold.x, cold.y).a == 0
}

test "with reduced motion, a monkey is in its seat at once" {
  tab = open_game()
  tab.set_reduced_motion(true)
  click_at(tab, 6, 4)
  yuzu_on_head = place(6, 4).moved(-21, -34)
  expect color_at(tab, yuzu_on_head) == "rgb(255 190 46)"
}

test "a bath's label leaves clear the faces of those waiting on the rim below" {
  tab = open_game()
  tab.resize(each(1280, 390), 800)
  tab.set_reduced_motion(true)
  tab.click("The Far Bank")
  tab.click("Spillway")
  drag(tab, (0, 3), (2, 1))
  tab.click("Pool")
  for level in [1, 2] { click_at(tab, level, 7) }
  tab.hover(css("h1"))
  expect tab.is_visible("4 carvings, par 5")
  expect moods(tab).count(mood => mood == "Waiting on the rim. 38.3° is too hot.") == 2
  for aside in [-22.0, 22.0] {
    face = place(2, 7).moved(aside, -46)
    expect color_at(tab, face.moved(0, 1)) != "clear"
    for (right, down) in [(-8.0, -5.0), (8.0, -5.0), (0.0, 0.0), (0.0, 8.0)] {
      // Steam and snow are pale, and only a label is dark.
      pixel = pixel_of(tab, face.moved(right, down))
      air = tab.color_at(css("#air"), pixel.x, pixel.y)
      expect air.a < 100 or air.r > 200
    }
  }
}

test "each face is painted where the labels expect it, in the water or out of it" {
  tab = open_game()
  tab.set_reduced_motion(true)
  tab.click("Three Generations")
  tab.click("Spillway")
  drag(tab, (0, 5), (2, 3))
  tab.click("Pool")
  drag(tab, (5, 2), (5, 3))
  tab.hover(css("h1"))
  spillways = [Spot(0, 5), Spot(1, 4)].map(spot => Carving(spot, :left_spillway))
  pools = [Spot(5, 2), Spot(5, 3)].map(spot => Carving(spot, :pool))
  guests = Outcome(slopes[2], spillways + pools).guests
  expect guests.map(guest => guest.mood) == [:wrong_company, :content, :too_hot, :too_hot]
  skins = ["rgb(224 98 92)", "rgb(238 127 114)", "rgb(248 176 156)", "rgb(248 176 156)"]
  for at, guest in guests {
    face = face_of(guest)
    for side in [-1.0, 1.0] {
      expect color_at(tab, face.middle.moved(0.45 * side * face.across, 0.2 * face.down))
        == skins[at]
      expect color_at(tab, face.middle.moved(0.4 * face.across, side * face.down)) != skins[at]
      expect color_at(tab, face.middle.moved(side * face.across, 0)) != skins[at]
    }
  }
}

test "the page fits a phone, and can be played on one" {
  tab = open_game()
  tab.resize(360, 740)
  click_at(tab, 5, 4)
  click_at(tab, 5, 5)
  expect tab.is_visible("Next slope") and not tab.overflows_horizontally(css("html"))
}

test "whatever has a tooltip can take the focus, so the keys can show it too" {
  tab = open_game()
  click_at(tab, 5, 3)
  click_at(tab, 5, 4)
  tab.click("How it works")
  expect tab.count(css("button[data-tip]")) > 0
  expect tab.count(css(`:is([data-tip], [title]):not(button, [tabindex="0"])`)) == 0
}

test "random clicks and keys never break the page" {
  set_time_limit(120s)
  tab = open_game(frame_rate: 2)
  tab.run_random_steps(40)
}
