// Why a locked loop stays locked. src/lock.stet gives the argument in words.
part of network

proof fn first_unread_step(sent: [Sent], next: Int) {
  require 1 <= next < sent.size
  claim unread_steps(sent, next)
    == numbering.steps(sent[next - 1].update.number, sent[next].update.number)
      + unread_steps(sent, next + 1)

  if next < sent.size - 1 { first_unread_step(sent[..sent.size - 1], next) }
}

spec fn last_number(sent: [Sent]) -> Number { sent.last()?.update.number else 0 }

// The sender takes an update that beats its own, and the queue grows by as much as it moved.
proof fn sending_adds_steps(sent: [Sent], next: Int, reader: [Sent], taken: Sent) {
  require is_chain(sent, next) and reader.size > 0
  require Scheme.lollipop.beats(taken.update.number, last_number(sent))
  claim is_chain(sent + [taken], next)
  claim share(sent + [taken], next, reader)
    == share(sent, next, reader) + numbering.steps(last_number(sent), taken.update.number)

  // The steps that it had sent before are still there.
  prove (sent + [taken])[..sent.size] == sent
}

// What reading an update with this number does to a router whose own number is on the
// circle.
spec fn reacts(before: Router, after: Router, number: Number) -> Bool {
  if not before.has_copy or before.sent.is_empty() { return true }
  own = before.sent[before.sent.size - 1].update.number
  if own < 0 { return true }
  if before.is_patched or not Scheme.lollipop.beats(number, own) {
    return after.has_copy and after.sent == before.sent
  }

  after.has_copy
    and after.sent.size == before.sent.size + 1
    and after.sent == before.sent + [after.sent[before.sent.size]]
    and after.sent[before.sent.size].update.number == number
}

// All that the argument needs to know about the delivery of one update.
spec fn is_delivery(before: Network, after: Network, input: Int) -> Bool {
  if not (0 <= input < before.channels.size) { return false }
  Channel { from, to, next: some(next) } = before.channels[input] else return false
  after.rules == before.rules
    and after.channels.size == before.channels.size
    and after.routers.size == before.routers.size
    and from < before.routers.size
    and to < before.routers.size
    and next < before.routers[from].sent.size
    and after.channels[input].from == from
    and after.channels[input].to == to
    and after.channels[input].next == next + 1
    and (every i in 0..after.channels.size {
      i == input or after.channels[i] == before.channels[i]
    })
    and (every i in 0..after.routers.size {
      i == to or identical(after.routers[i], before.routers[i])
    })
    and after.routers[to].is_patched == before.routers[to].is_patched
    and (before.rules.scheme is :plain
      or reacts(
        before.routers[to],
        after.routers[to],
        before.routers[from].sent[next].update.number,
      ))
}

// How many steps forward a router's number has gone.
spec fn moved(before: Network, after: Network, id: Size) -> Int {
  if id >= before.routers.size or id >= after.routers.size { return 0 }
  numbering.steps(last_number(before.routers[id].sent), last_number(after.routers[id].sent))
}

// A channel gains the steps that its sender moves, and loses at most those that its reader moves.
proof fn delivery_shifts_share(before: Network, after: Network, input: Int, channel: Size) {
  require is_delivery(before, after, input) and before.is_steady(channel)
  claim after.is_steady(channel)
  claim after.share_of(channel) - before.share_of(channel)
    >= moved(before, after, before.channels[channel].from)
      - moved(before, after, before.channels[channel].to)

  spec queue = before.channels[channel]
  spec next = queue.next else 0  // A steady channel isn't cut.
  spec sent = before.routers[queue.from].sent
  spec sent_after = after.routers[queue.from].sent
  if channel == input {
    // The update that was read takes its steps out of the queue.
    first_unread_step(sent, next)
  } else if sent_after.size > sent.size {
    // The sender moved, and sent those same steps on.
    sending_adds_steps(sent, next, before.routers[queue.to].sent, sent_after[sent.size])
  }
}

// Along a path, what one channel loses the next one gains, so only the two ends count.
proof fn delivery_shifts_surplus(before: Network, after: Network, input: Int, path: [Size]) {
  require is_delivery(before, after, input) and before.is_steady_path(path)
  claim after.is_steady_path(path)
  claim after.surplus(path) - before.surplus(path)
    >= moved(before, after, before.channels[path[0]].from)
      - moved(before, after, before.channels[path[path.size - 1]].to)

  delivery_shifts_share(before, after, input, path[path.size - 1])
  if path.size > 1 {
    delivery_shifts_surplus(before, after, input, path[..path.size - 1])
  }
}

// A loop's two ends are the same router.
proof fn delivery_keeps_locks(before: Network, after: Network, input: Int) {
  require is_delivery(before, after, input)
  claim after.keeps_locks_of(before)

  prove every path: List<Size> {
    if before.is_locked(path) { after.is_locked(path) }
  } by {
    if before.is_locked(path) { delivery_shifts_surplus(before, after, input, path) }
  }
}

proof fn surplus_needs_unread_update(network: Network, path: [Size]) {
  require network.surplus(path) > 0 and every channel in path { network.is_steady(channel) }
  claim any channel in network.channels { network.unread_on(channel) > 0 }

  if network.share_of(path[path.size - 1]) <= 0 {
    surplus_needs_unread_update(network, path[..path.size - 1])
  }
}

proof fn unread_steps_lead_to_last(sent: [Sent], next: Int) {
  require 1 <= next <= sent.size
  claim (sent[next - 1].update.number + unread_steps(sent, next) - last_number(sent)) % 64 == 0

  if next < sent.size { unread_steps_lead_to_last(sent[..sent.size - 1], next) }
}

spec fn Network.number_at(self, id: Size) -> Number {
  if id < @routers.size { last_number(@routers[id].sent) } else { 0 }
}

// Apart from whole laps, a path's surplus is how far its first router is ahead of its last.
proof fn surplus_is_whole_laps(network: Network, path: [Size]) {
  require network.is_steady_path(path)
  claim (
    network.surplus(path) - network.number_at(network.channels[path[0]].from)
      + network.number_at(network.channels[path[path.size - 1]].to)
  ) % 64 == 0

  spec last = network.channels[path[path.size - 1]]
  spec next = last.next else 0  // A steady channel isn't cut.
  unread_steps_lead_to_last(network.routers[last.from].sent, next)
  if path.size > 1 { surplus_is_whole_laps(network, path[..path.size - 1]) }
}
