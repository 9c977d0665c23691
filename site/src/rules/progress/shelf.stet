// Adding, renaming and deleting the player's own slopes.
part of progress

pub const most_own_slopes = 50

// Adds a slope and shows it.
pub fn Progress.add(edit self, id: OwnId, own: OwnSlope) -> Reply {
  require not @own.has(id) and not @works.has(id)
  claim differs_only_on(id, self, old self)
  claim result == if old @own.size < 50 { :done } else { :no_room }
  claim if result == :done {
    @own.get(id) == own and @current == id and not @works.has(id)
  } else {
    identical(self, old self)
  }

  if @own.size >= most_own_slopes { return :no_room }
  @own[id] = copy own
  @current = copy id
  :done
}

// Shows the slope that the same link added before, or else adds it.
pub fn Progress.receive(edit self, id: OwnId, own: OwnSlope) -> Reply {
  require own.is_received and not @own.has(id) and not @works.has(id)
  spec is_known = any _, other in old @own { other == own }
  claim differs_only_on(id, self, old self)
  claim result == if is_known or old @own.size < 50 { :done } else { :no_room }
  claim if result == :done { @own.get(@current) == own } else { identical(self, old self) }
  claim @own.has(id) == (result == :done and not is_known) and not @works.has(id)

  for known, other in @own {
    if other == own {
      @current = copy known
      return :done
    }
  }

  @add(id, own)
}

pub fn Progress.rename(edit self, id: Str, name: Name) {
  claim differs_only_on(id, self, old self) and identical(@works, old @works)
  claim @own.get(id)
    == (old @own).get(id).map(own => if own.is_received { own } else { OwnSlope { ..own, name } })

  if edit @own.get(id) is some(own) and not own.is_received { own.name = copy name }
}

pub fn Progress.delete(edit self, id: OwnId) {
  claim differs_only_on(id, self, old self)
  claim not @own.has(id) and not @works.has(id)

  @own.retain((other, _) => other != id)
  @works.retain((other, _) => other != id)
}
