# Reviews

## 2027-01-08, at bafc8bc

### Bugs, worst first

**1. After a failed save, a save from another tab stops this tab from ever saving again.**

- Input: carve a pool at (6,0) on First Soak, and open a second tab. With storage full, carve (6,2)
  in the first tab, and dismiss its warning. Make room, and carve (6,6) in the second tab before the
  first has tried again. Wait 20 seconds, carve (6,3) in the first tab, wait again, and reload it.
  In a test, `set_storage_full` fills the storage and makes room.
- Right answer: four carvings. README.md says that a failed save is tried again, that each change is
  saved at once, and that a tab which missed another's save adds its change to that.
- What it did: the first tab showed three carvings and the second two. The reload left just (6,0)
  and (6,6). Even (6,3), which was carved when there was room, was lost with no new warning.
- The timing needn't be close. With localStorage really full, it was enough for the second tab to go
  from Three Generations to Thin Water, which still fits. After room was made, the first tab solved
  First Soak in par and made a slope, with no warning, and a reload lost both. It also happens when
  both tabs have a failed save: once there's room, one is saved and the other never is.

**2. A wrong letter in one of the save's field names loses work with no notice.** It takes a save
that's been corrupted or edited by hand.

- Input: make three slopes, and solve First Soak. In the saved text, change `"own":` to `"owm":`,
  and reload. Or misspell `"works"`, `"carvings"`, `"best"` or `"solution"`.
- Right answer: "Some of your saved work couldn't be read.", with the text set aside under
  "progress.unread". README.md promises that when a carving, a score or a slope can't be read, and
  it's what changing `"pool"` to `"poll"` does.
- What it did: "Your slopes" fell from 3 to 0, and none of the five gave a notice. The next carving
  saved over the text, which was kept only under "progress.replaced", a key that nothing mentions.

**3. Undo stops after 1,000 steps.**

- Input: make 1,004 changes on one slope, and undo until the button is disabled.
- Right answer: a bare slope, since README.md says that Undo goes back as far as the last reload,
  change of slope or save from another tab. Or else README.md should give the limit.
- What it did: it undid 1,000, and left a carving on the slope.

### For the owner to decide

- **Mirror can lose a par for good, though the ticket says that it keeps it.** This is README.md's
  open question. Copy The Whole Troop, solve it as in mountain.tests for par 12, and press Start
  over. Mirror leaves "no par yet", with a notice. A second Mirror gives back the first shape, but
  still no par. After a reload, the twelve carvings are gone, and Share is refused until the slope
  is solved again. The notice also stays up after the second Mirror and says "Undo brings the par
  back", which by then takes two.

### What was tried, and held

All of it was on the built page in Chromium.

- A model written apart from the code agreed with the page on each monkey's mood and temperature,
  and all the water reached the river, on 300 random slopes before and after Mirror.
- It agreed on par and the count of carvings too, through about 5,000 random steps of carving,
  shaping, mirroring, undoing, redoing and reloading, of which 280 were by touch at 390 wide.
- Killing the browser just after a change, and reopening it with and without a link. Full storage
  with one tab. Opening a second tab, which leaves Undo alone.
- Links that are cut short, added to, badly escaped, 200 KB long or behind a query, and one opened
  with 50 slopes listed. Names with markup, emoji or very wide letters.
- Odd numbers in a spring's settings, settings left half typed, a mother's choice of child, and
  shortcuts while a dialog is open.
- Fifty solved slopes, each with twelve monkeys and 220 carvings. A carving or a Mirror took about
  half a second with no GPU, and the link had 967 characters.

### What's called proved

Each of these slips was made in a scratch copy, and left all 189 claims proved. README.md now says
that these parts are only tested.

- `Progress.carve` wipes the best score. The claim on scores is on `record`, which `carve` calls.
- `solves` turns down any solution of ten carvings or more. The claims on par call it too.
- `Stroke.change` never fills in a carving that's gone over again.

## 2027-01-08, at efc00b3

A second review of the same code, which looked where the first didn't. The first one's bugs are
still open, and aren't repeated here.

### Bugs, worst first

**1. A double click on a dialog's button also carves or shapes the slope behind it.** That can
change another slope, or cost a par. The two clicks were about 0.2 seconds apart.

- Input: solve First Soak with pools at (4,4) and (4,5). Make a slope, press "Delete this slope",
  and double-click "Delete".
- Right answer: First Soak shows, with its two pools. README.md says that deleting one slope leaves
  every other's carvings as they were, and the ticket for making slopes had that under "Must hold".
- What it did: at 1280×800, First Soak gained a pool at (3,4), and fell from "3 of 3 content" to
  "1 of 3". The pool was still there after a reload. Where there was a pool at (3,4) already, it was
  filled in. It's the same at 1366×650 and 1920×950, and a double tap at 390×800 carves (1,7).
- Second input, at 1280×800: copy First Soak, solve it for par 2, and press Start over. Go to Shape,
  press Share, and double-click "Done".
- Right answer: the dialog closes, and the slope keeps its shape and par 2.
- What it did: it placed a spring, and showed "no par yet", with no notice. Undo mends that, but
  after a reload the par was gone, and Share said to solve the slope first. "Cancel" in Rename
  costs the par in the same way, and "Make it" gives a slope from bare snow a spring.

**2. Minerals that couldn't be saved aren't tried again, and are lost.** It takes just one tab.

- Input: on First Soak, carve a pool at (2,4), and wait 14 seconds for its band of Rust. Carve
  (2,5), and fill localStorage before the next layer is due. Wait 16 seconds, by when both pools'
  bands of Coral have stopped growing. Make room, wait 30 seconds, go to slope 2, and reload.
- Right answer: both pools' Coral is saved soon after there's room. README.md says "If a save fails,
  the page says so and keeps trying", and allows for losing minerals only in a crash.
- What it did: the save still had only the Rust at (2,4), before the reload and after it. "Your
  changes couldn't be saved on this device." stayed up for all of the 40 seconds that there was
  room, even once the change of slope had been saved.

**3. The mountain vanishes when the browser's graphics restart,** as they do if a driver is reset.

- Input: open the page in Chromium with accelerated canvases (`--use-angle=swiftshader
  --enable-unsafe-swiftshader --ignore-gpu-blocklist --enable-gpu-rasterization`), and send it
  DevTools' `Browser.crashGpuProcess`. All four canvases get `contextlost` and `contextrestored`.
- Right answer: the same picture as before, since the browser has given the canvases back.
- What it did: the sky, the ledges and the river were gone, so the springs, crags and monkeys hung
  on plain dark blue. The water's key lost its colors too. Both were still blank after 15 seconds
  and a change of slope. Resizing the window brought back the mountain, but not the key. No work
  was lost.

### For the owner to decide

- **A save that's cut short loses every slope that the player has made.** With three made slopes,
  cutting off its last 20 characters left none, with the notice. README.md says so, and a ticket
  allowed it, but that was before players could make slopes. The text is set aside, and nothing on
  the page gets it back.
- **A made slope is lost if only its `is_received` is damaged,** as by changing `false` to `0`. The
  notice shows. README.md gives only a bad name or shape as a cause, and both could be read.
- **A made slope can be solved and still have no par.** Change "pool" to "poll" in its saved
  `solution`, while carvings that solve it are showing. The page says both "Everyone is warm." and
  "no par yet", and Share says to solve it first.

### What was tried, and held

All of it was on the built page in Chromium.

- About 1,600 random steps shared between two windows, one by mouse and one by touch at 390 wide:
  carving, shaping, typing settings, undoing, making, deleting and reloading. The windows agreed
  after each step, no other slope changed, and nothing threw.
- Storage that's blocked altogether. A link still opens, play and Undo work, and the page warns.
- Leaving the page and coming Back after another tab has saved. A link pasted into an open tab, and
  then Back and Forward. One link in three tabs at once, and a link on top of an old release's save.
- A crash with three tabs reopened at once, and a crash just after deleting a slope.
- Saves that are empty, `null` or `[]`, or have huge numbers. Damage nine times over, of which each
  text was set aside. Undo just after damage, and after dismissing the notice.
- Names that are invisible or right to left, or hold a NUL or half an emoji, through a reload and a
  link. Shortcuts after the focused button has been disabled or removed.
- Twelve window sizes from 320×568 to 1920×950, with phones on their sides, in Shape and when
  solved. No control covered a spot or ran off the side, though some run off at 280 wide. With 53
  carvings on a phone, the labels could all be read and covered no face.
