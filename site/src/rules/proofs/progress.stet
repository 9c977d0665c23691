// What's proved about two Mirrors in a row, which no claim on one call can say.
part of progress

// Mirroring twice gives back the shape and carvings, and never leaves a worse par. This is here
// only for its claims. As a `proof fn`, it would also have to show that `solves` never panics.
pub fn Progress.mirror_twice(edit self, id: OwnId) {
  claim if (old @own).get(id) is some(before) {
    @own.get(id) is some(after)
      and after.shape == before.shape
      and @carvings_on(after.to_slope(id)) == (old self).carvings_on(before.to_slope(id))
  }

  claim if (old @own).get(id) is some(before) {
    @own.get(id) is some(after) and after.is_as_good_as(before)
  }

  own = @own.get(id) else return
  carvings = @carvings_on(own.to_slope(id))
  proof mirrors_back(own.shape, carvings)
  if own.is_received { return }
  spec first = own
  _ = @mirror(id)
  halfway = @carvings_on(@own[id].to_slope(id))
  prove halfway == carvings.map(Carving.mirrored)
  prove halfway.map(Carving.mirrored) == carvings
  prove @own[id].other_way == first.solution
  _ = @mirror(id)
  prove @own[id].shape == first.shape
  prove if first.solution is some(solution) { solves(solution, @own[id].shape) }
  last = @carvings_on(@own[id].to_slope(id))
  prove last == halfway.map(Carving.mirrored)
}
