// Which links are cut and which routers are patched, going only by the events that a network has
// faced, and what that rules out.
part of network

spec fn is_left_cut(faced: [Event], link: Int) -> Bool {
  event = faced.last() else return false
  match event.action {
    :cut(target) if target == link => true
    :restore(target) if target == link => false
    else => is_left_cut(faced[..faced.size - 1], link)
  }
}

spec fn is_left_patched(faced: [Event], id: Int) -> Bool {
  event = faced.last() else return false
  match event.action {
    :patch_all => true
    :unpatch_all => false
    :patch(target) if target == id => true
    :unpatch(target) if target == id => false
    else => is_left_patched(faced[..faced.size - 1], id)
  }
}

spec fn Network.changes_only_link(self, link: Int, before: Network) -> Bool {
  identical(@routers, before.routers)
    and @channels.size == before.channels.size
    and every i, channel in @channels { i / 2 == link or channel == before.channels[i] }
}

// If the link was cut, just the copies that its ends hold now wait on it. So nothing else that they
// took in the meantime can cross it late.
spec fn Network.has_restored(self, link: Int, before: Network) -> Bool {
  @changes_only_link(link, before) and every i, channel in @channels {
    if i / 2 == link and before.channels[i].is_cut() {
      @unread_on(channel) == if @held_by(channel.from) is none { 0 } else { 1 }
    } else {
      channel == before.channels[i]
    }
  }
}

spec fn Network.has_working_link(self, from: Int, to: Int) -> Bool {
  any i, channel in @channels {
    channel.from == from and channel.to == to and not is_left_cut(@faced, i / 2)
  }
}

// Every copy that a router has taken from a neighbor since then came over a link that isn't cut, to
// a router that isn't patched.
spec fn Network.heeds_remedies_since(self, before: Network) -> Bool {
  @routers.size == before.routers.size and every id, each in @routers {
    every i in before.routers[id].sent.size..each.sent.size {
      if each.sent[i].cause is :read_from(neighbor, _) {
        @has_working_link(neighbor, id) and not is_left_patched(@faced, id)
      }
    }
  }
}

spec fn Network.has_read_nothing_since(self, before: Network) -> Bool {
  @routers.size == before.routers.size and every id, each in @routers {
    every i in before.routers[id].sent.size..each.sent.size {
      each.sent[i].cause is not :read_from(_, _)
    }
  }
}
