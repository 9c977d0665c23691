# Reviews

## 2027-01-08, at bafc8bc

### Bugs, worst first

**1. After a failed save, a save from another tab stops this tab from ever saving again.**

- Input: carve a pool at (6,0) on First Soak, and open a second tab. With storage full, carve (6,2)
  in the first tab, and dismiss its warning. Make room, and carve (6,6) in the second tab before the
  first has tried again. Wait 20 seconds, carve (6,3) in the first tab, wait again, and reload it.
  In a test, `set_storage_full` fills the storage and makes room.
- Right answer: four carvings. README.md says that a failed save is tried again, that each change is
  saved at once, and that a tab which missed another's save adds its change to that.
- What it did: the first tab showed three carvings and the second two. The reload left just (6,0)
  and (6,6). Even (6,3), which was carved when there was room, was lost with no new warning.
- The timing needn't be close. With localStorage really full, it was enough for the second tab to go
  from Three Generations to Thin Water, which still fits. After room was made, the first tab solved
  First Soak in par and made a slope, with no warning, and a reload lost both. It also happens when
  both tabs have a failed save: once there's room, one is saved and the other never is.

**2. A wrong letter in one of the save's field names loses work with no notice.** It takes a save
that's been corrupted or edited by hand.

- Input: make three slopes, and solve First Soak. In the saved text, change `"own":` to `"owm":`,
  and reload. Or misspell `"works"`, `"carvings"`, `"best"` or `"solution"`.
- Right answer: "Some of your saved work couldn't be read.", with the text set aside under
  "progress.unread". README.md promises that when a carving, a score or a slope can't be read, and
  it's what changing `"pool"` to `"poll"` does.
- What it did: "Your slopes" fell from 3 to 0, and none of the five gave a notice. The next carving
  saved over the text, which was kept only under "progress.replaced", a key that nothing mentions.

**3. Undo stops after 1,000 steps.**

- Input: make 1,004 changes on one slope, and undo until the button is disabled.
- Right answer: a bare slope, since README.md says that Undo goes back as far as the last reload,
  change of slope or save from another tab. Or else README.md should give the limit.
- What it did: it undid 1,000, and left a carving on the slope.

### For the owner to decide

- **Mirror can lose a par for good, though the ticket says that it keeps it.** This is README.md's
  open question. Copy The Whole Troop, solve it as in mountain.tests for par 12, and press Start
  over. Mirror leaves "no par yet", with a notice. A second Mirror gives back the first shape, but
  still no par. After a reload, the twelve carvings are gone, and Share is refused until the slope
  is solved again. The notice also stays up after the second Mirror and says "Undo brings the par
  back", which by then takes two.

### What was tried, and held

All of it was on the built page in Chromium.

- A model written apart from the code agreed with the page on each monkey's mood and temperature,
  and all the water reached the river, on 300 random slopes before and after Mirror.
- It agreed on par and the count of carvings too, through about 5,000 random steps of carving,
  shaping, mirroring, undoing, redoing and reloading, of which 280 were by touch at 390 wide.
- Killing the browser just after a change, and reopening it with and without a link. Full storage
  with one tab. Opening a second tab, which leaves Undo alone.
- Links that are cut short, added to, badly escaped, 200 KB long or behind a query, and one opened
  with 50 slopes listed. Names with markup, emoji or very wide letters.
- Odd numbers in a spring's settings, settings left half typed, a mother's choice of child, and
  shortcuts while a dialog is open.
- Fifty solved slopes, each with twelve monkeys and 220 carvings. A carving or a Mirror took about
  half a second with no GPU, and the link had 967 characters.

### What's called proved

Each of these slips was made in a scratch copy, and left all 189 claims proved. README.md now says
that these parts are only tested.

- `Progress.carve` wipes the best score. The claim on scores is on `record`, which `carve` calls.
- `solves` turns down any solution of ten carvings or more. The claims on par call it too.
- `Stroke.change` never fills in a carving that's gone over again.
