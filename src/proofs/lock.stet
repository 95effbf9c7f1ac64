// Why a locked line stays locked. src/lock.stet gives the argument in words.
part of network

proof fn first_unread_step(sent: [Sent], next: Int) {
  require 1 <= next < sent.size
  claim unread_steps(sent, next)
    == numbering.steps(sent[next - 1].update.number, sent[next].update.number)
      + unread_steps(sent, next + 1)

  if next < sent.size - 1 { first_unread_step(sent[..sent.size - 1], next) }
}

// Router a takes an update that beats its own, and b's queue grows by as much as a moved.
proof fn taking_keeps_surplus(a: [Sent], a_next: Int, b: [Sent], b_next: Int, taken: Sent) {
  require has_surplus(a, a_next, b, b_next)
  require Scheme.lollipop.beats(taken.update.number, a[a.size - 1].update.number)
  claim has_surplus(a + [taken], a_next, b, b_next)

  // The steps that a had sent before are still there.
  prove (a + [taken])[..a.size] == a
}

// Router a reads b's next update, and takes it.
proof fn accepting_keeps_surplus(a: [Sent], a_next: Int, b: [Sent], b_next: Int, taken: Sent) {
  require has_surplus(a, a_next, b, b_next) and b_next < b.size
  require taken.update.number == b[b_next].update.number
  require Scheme.circle.beats(taken.update.number, a[a.size - 1].update.number)
  claim has_surplus(a + [taken], a_next, b, b_next + 1)

  // The update that was read takes its steps out of the queue.
  first_unread_step(b, b_next)

  // The steps that a had sent before are still there.
  prove (a + [taken])[..a.size] == a
}

// Router a reads b's next update, and drops it, so it must have been past it already.
proof fn dropping_keeps_surplus(a: [Sent], a_next: Int, b: [Sent], b_next: Int) {
  require has_surplus(a, a_next, b, b_next) and b_next < b.size
  require not Scheme.circle.beats(b[b_next].update.number, a[a.size - 1].update.number)
  claim has_surplus(a, a_next, b, b_next + 1)

  // The update that was read takes its steps out of the queue.
  first_unread_step(b, b_next)
}

// What reading an update with this number does to a router whose own number is on the circle.
spec fn reacts(before: Router, after: Router, number: Number) -> Bool {
  if not before.has_copy or before.sent.is_empty() { return true }
  own = before.sent[before.sent.size - 1].update.number
  if own < 0 { return true }
  if not Scheme.lollipop.beats(number, own) { return after.has_copy and after.sent == before.sent }
  after.has_copy
    and after.sent.size == before.sent.size + 1
    and after.sent == before.sent + [after.sent[before.sent.size]]
    and after.sent[before.sent.size].update.number == number
}

// All that the argument needs to know about the delivery of one update.
spec fn is_delivery(before: Network, after: Network, input: Int) -> Bool {
  if not (0 <= input < before.channels.size) { return false }
  Channel { from, to, next } = before.channels[input]
  after.rules == before.rules
    and after.channels.size == before.channels.size
    and after.routers.size == before.routers.size
    and from < before.routers.size
    and to < before.routers.size
    and next < before.routers[from].sent.size
    and after.channels[input].from == from
    and after.channels[input].to == to
    and after.channels[input].next == next + 1
    and (every i in 0..after.channels.size {
      i == input or after.channels[i] == before.channels[i]
    })
    and (every i in 0..after.routers.size {
      i == to or identical(after.routers[i], before.routers[i])
    })
    and (before.rules.scheme is :plain
      or reacts(
        before.routers[to],
        after.routers[to],
        before.routers[from].sent[next].update.number,
      ))
}

// A delivery, seen from the router at the start of `there`, if it's the one that reads.
proof fn reading_keeps_surplus(before: Network, after: Network, input: Int, there: Int, back: Int) {
  require is_delivery(before, after, input) and before.rules.scheme is not :plain
  require 0 <= there < before.channels.size and 0 <= back < before.channels.size
  require before.channels[there].from == before.channels[input].to
  require before.channels[back].to == before.channels[input].to
  require before.channels[there].to == before.channels[back].from
  require before.channels[back].from != before.channels[input].to
  require before.channels[back].from < before.routers.size
  require before.routers[before.channels[there].from].has_copy
  require before.surplus_between(there, back)
  claim after.surplus_between(there, back) and after.routers[before.channels[there].from].has_copy

  spec a = before.routers[before.channels[there].from].sent
  spec b = before.routers[before.channels[back].from].sent
  spec a_after = after.routers[before.channels[there].from].sent
  spec a_next = before.channels[there].next
  spec b_next = before.channels[back].next
  if a_after.size == a.size {
    if input == back { dropping_keeps_surplus(a, a_next, b, b_next) }
  } else if input == back {
    // The update came along the locked line.
    accepting_keeps_surplus(a, a_next, b, b_next, a_after[a.size])
  } else {
    // The update came from a third router.
    taking_keeps_surplus(a, a_next, b, b_next, a_after[a.size])
  }
}

spec fn Network.surplus_between(self, there: Int, back: Int) -> Bool {
  if not (0 <= there < @channels.size and 0 <= back < @channels.size) { return false }
  (a, b) = (@channels[there], @channels[back])
  a.from < @routers.size
    and b.from < @routers.size
    and has_surplus(@routers[a.from].sent, a.next, @routers[b.from].sent, b.next)
}

proof fn delivery_keeps_lock(before: Network, after: Network, input: Int, out: Int) {
  require is_delivery(before, after, input) and before.is_locked(out)
  claim after.is_locked(out)

  spec reader = before.channels[input].to
  if reader == before.channels[out].from {
    reading_keeps_surplus(before, after, input, out, out + 1)
  } else if reader == before.channels[out].to {
    reading_keeps_surplus(before, after, input, out + 1, out)
  }
}

proof fn delivery_keeps_locks(before: Network, after: Network, input: Int) {
  require is_delivery(before, after, input)
  claim after.keeps_locks_of(before)

  prove every out: Int {
    if before.is_locked(out) { after.is_locked(out) }
  } by {
    if before.is_locked(out) { delivery_keeps_lock(before, after, input, out) }
  }
}
