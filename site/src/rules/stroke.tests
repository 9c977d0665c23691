import ./samples { pool }

const craggy = Slope { name: "Test", springs: [], troop: [], crags: [Spot(3, 3)] }

fn change(
  tool: Tool,
  from: Spot,
  to: Spot,
  carvings: [Carving] = [],
  side: Side = :left,
) -> Change {
  Stroke { tool, from: Aim { spot: from, side }, to: Aim { spot: to, side } }.change(
    craggy, carvings,
  )
}

test "a row of pools stays on the level where it began, and skips a crag" {
  expect change(:pool, Spot(3, 4), Spot(4, 2)) == :carve([pool(3, 2), pool(3, 4)])
  expect change(:pool, Spot(3, 3), Spot(3, 3)) == :refuse(:crag)
}

test "dragging out of a pool widens it, and clicking it fills it in" {
  expect change(:pool, Spot(1, 1), Spot(1, 2), [pool(1, 1)]) == :carve([pool(1, 2)])
  expect change(:pool, Spot(1, 1), Spot(1, 1), [pool(1, 1)]) == :fill_in([pool(1, 1)])
}

test "a clicked spillway heads for the side that was clicked" {
  spot = Spot(1, 0)
  expect change(:spillway, spot, spot, side: :right) == :carve([Carving(spot, :right_spillway)])
  expect change(:spillway, spot, spot, side: :left) == :refuse(:off_side)
}

test "a dragged channel joins the ends of the drag, whichever came first" {
  links: List<Carving> = [
    Carving(Spot(0, 5), :right_spillway), Carving(Spot(1, 6), :right_spillway),
  ]
  expect change(:spillway, Spot(0, 5), Spot(2, 7)) == :carve(links)
  expect change(:spillway, Spot(2, 7), Spot(0, 5)) == :carve(links)
  expect change(:fall, Spot(1, 3), Spot(3, 3)) == :carve([Carving(Spot(1, 3), :fall)])
}

test "filling in a pool spares the spillway into it, until that's all there is" {
  inlet = Carving(Spot(0, 0), :right_spillway)
  expect change(:fill, Spot(1, 1), Spot(1, 1), [inlet, pool(1, 1), pool(1, 2)])
    == :fill_in([pool(1, 1)])
  expect change(:fill, Spot(1, 1), Spot(1, 1), [inlet, pool(0, 1)]) == :fill_in([inlet])
}

test "no run of strokes carves anything twice" (strokes: List<Stroke>) {
  var carvings = List<Carving>()
  for stroke in strokes {
    carvings = stroke.change(craggy, carvings).applied_to(carvings)
  }

  expect Set.of(carvings).size == carvings.size
}

test "a drag fills in its whole box and nothing beyond, from whichever corner it starts" {
  corners = [Spot(1, 1), Spot(1, 2), Spot(2, 1), Spot(2, 2)]
  inside: List<Carving> = corners.map(spot => Carving(spot, :pool))
  beyond: List<Carving> = [pool(0, 1), pool(3, 2), pool(1, 0), pool(2, 3)]
  at = each(0..4)
  expect change(:fill, corners[at], corners[3 - at], inside + beyond) == :fill_in(inside)
}

test "a spillway can be filled in from the spot that it passes" {
  inlet = Carving(Spot(0, 0), :right_spillway)
  expect change(:fill, Spot(0, 1), Spot(0, 1), [inlet]) == :fill_in([inlet])
  expect change(:fill, Spot(0, 2), Spot(0, 2), [inlet]) == :fill_in([])
}

test "a spillway dragged within one spot heads for the side where the drag ended" {
  spot = Spot(1, 4)
  stroke = Stroke {
    tool: :spillway,
    from: Aim { spot, side: :left },
    to: Aim { spot, side: :right },
  }

  expect stroke.change(craggy, []) == :carve([Carving(spot, :right_spillway)])
}
