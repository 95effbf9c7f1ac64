// What each of a script's actions does to the network. These terms hold for every scheme alike, and
// tie the events that a network says it has faced to what really became of it.
part of network

// The action did its work at the router or link that it names, and left the others alone.
spec fn Network.shows_effect_of(self, action: Action, before: Network) -> Bool {
  match action {
    :send => @has_announced(before) and @changes_only(@source, before)
    :flip(id, bits) => @has_flipped(id, bits, before) and @changes_only(id, before)
    :reboot(id) => @has_restarted(id, before) and @changes_only(id, before)
    :reboot_all => every id in 0..@routers.size { @has_restarted(id, before) }
    :cut(link) => @changes_only_link(link, before)
    :restore(link) => @has_restored(link, before)
    :patch(_) | :patch_all | :unpatch(_) | :unpatch_all =>
      @has_copies_of(before) and @channels == before.channels
  }
}

spec fn Network.held_by(self, id: Int) -> Update? {
  if 0 <= id < @routers.size { @routers[id].held() } else { none }
}

spec fn Network.changes_only(self, id: Int, before: Network) -> Bool {
  @routers.size == before.routers.size and every other in 0..@routers.size {
    other == id or identical(@routers[other], before.routers[other])
  }
}

// No router has taken a copy, or lost one.
spec fn Network.has_copies_of(self, before: Network) -> Bool {
  @routers.size == before.routers.size and every id, each in @routers {
    each.sent == before.routers[id].sent and each.has_copy == before.routers[id].has_copy
  }
}

// The source holds fresh news, unless that has to wait for a flush.
spec fn Network.has_announced(self, before: Network) -> Bool {
  update = @held_by(@source) else return false
  @news == before.news + 1
    and (update.is_flush or (update.news == @news and update.issued_at == @now))
}

spec fn flipped(number: Number, bits: [Bit]) -> Number {
  bit = bits.last() else return number
  numbering.flip(flipped(number, bits[..bits.size - 1]), bit)
}

spec fn Network.has_flipped(self, id: RouterId, bits: [Bit], before: Network) -> Bool {
  update = before.held_by(id)
    else return @held_by(id) is none and @missed_flips == before.missed_flips + [(@now, id)]

  @held_by(id) == Update { ..update, number: flipped(update.number, bits) }
    and @missed_flips == before.missed_flips
}

spec fn Network.has_restarted(self, id: Int, before: Network) -> Bool {
  if id != @source { return @held_by(id) is none }
  @news == before.news + 1
    and @held_by(id) == Update { number: @rules.scheme.first(), news: @news, issued_at: @now }
}
