// The rule that every router's record obeys at all times: unless it's damaged, rebooted or aged
// out, a copy gives way only to one that beats it. Each exception has to be backed by an event that
// the network faced, or by the copy's age.
part of network

spec fn reboots(action: Action, id: Int) -> Bool {
  action is :reboot_all or (action is :reboot(target) and target == id)
}

// A copy that the router took can be gone by this tick.
spec fn may_be_lost(rules: Rules, faced: [Event], id: Int, entry: Sent, tick: Tick) -> Bool {
  rules.has_expired(entry.update, tick) or any event in faced {
    reboots(event.action, id) and entry.tick <= event.tick <= tick
  }
}

spec fn has_flip(faced: [Event], id: Int, tick: Tick) -> Bool {
  any event in faced {
    event.tick == tick and event.action is :flip(target, _) and target == id
  }
}

spec fn may_follow(rules: Rules, faced: [Event], id: Int, earlier: Sent, later: Sent) -> Bool {
  if later.tick < earlier.tick { return false }
  if later.cause is :damaged { return has_flip(faced, id, later.tick) }
  rules.beats(later.update, earlier.update) or may_be_lost(rules, faced, id, earlier, later.tick)
}

spec fn Router.is_lawful(self, rules: Rules, faced: [Event], id: Int, now: Tick) -> Bool {
  latest = @sent.last() else return false
  latest.tick <= now
    and (@has_copy or may_be_lost(rules, faced, id, latest, now))
    and every i in 1..@sent.size { may_follow(rules, faced, id, @sent[i - 1], @sent[i]) }
}

// Records are only ever added to, so no replacement can be hidden by rewriting one.
spec fn Network.extends(self, earlier: Network) -> Bool {
  @routers.size == earlier.routers.size
    and every id in 0..@routers.size { earlier.routers[id].sent.is_prefix_of(@routers[id].sent) }
}
