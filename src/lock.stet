// Tells a storm that can never end from one that just hasn't ended yet.
//
// Take two neighbors whose numbers are on the circle. Each has sent the other a chain of updates,
// every one beating the last. Add up how many steps the unread parts of the two chains go forward,
// and take away how far each router is already ahead of the last update that it read from the
// other. What's left is their surplus.
//
// Reading an update never shrinks the surplus, since a router that moves forward sends those same
// steps back, and one that doesn't was already past them. Nor does taking an update from a third
// router, for the same reason. And a surplus above zero needs an unread update. So once there is
// one, the line is locked: it's never quiet again, whoever reads what in whichever order.
part of network

// The steps forward in the updates from `next` on.
spec fn unread_steps(sent: [Sent], next: Int) -> Int {
  if not (1 <= next < sent.size) { return 0 }
  last = sent.size - 1
  unread_steps(sent[..last], next)
    + numbering.steps(sent[last - 1].update.number, sent[last].update.number)
}

// From the last update that was read on, all are on the circle, and each beats the one before.
spec fn is_chain(sent: [Sent], next: Int) -> Bool {
  1 <= next <= sent.size
    and (every i in next - 1..sent.size { sent[i].update.number >= 0 })
    and every i in next..sent.size {
      Scheme.circle.beats(sent[i].update.number, sent[i - 1].update.number)
    }
}

// One direction's share of the surplus. The reader's own history is `reader`.
spec fn share(sent: [Sent], next: Int, reader: [Sent]) -> Int {
  if not (1 <= next <= sent.size and reader.size > 0) { return 0 }
  ahead = numbering.steps(sent[next - 1].update.number, reader[reader.size - 1].update.number)
  unread_steps(sent, next) - ahead
}

spec fn has_surplus(a: [Sent], a_next: Int, b: [Sent], b_next: Int) -> Bool {
  is_chain(a, a_next) and is_chain(b, b_next) and share(a, a_next, b) + share(b, b_next, a) > 0
}

// Whether the channel at `out` and the one after it are the two directions of a locked line.
pub spec fn Network.is_locked(self, out: Int) -> Bool {
  if @rules.scheme is :plain or not (0 <= out and out + 1 < @channels.size) { return false }
  there = @channels[out]
  back = @channels[out + 1]
  there.from == back.to
    and there.to == back.from
    and there.from != there.to
    and there.from < @routers.size
    and back.from < @routers.size
    and @routers[there.from].has_copy
    and @routers[back.from].has_copy
    and has_surplus(@routers[there.from].sent, there.next, @routers[back.from].sent, back.next)
}

pub spec fn Network.keeps_locks_of(self, earlier: Network) -> Bool {
  every out: Int {
    if earlier.is_locked(out) { @is_locked(out) }
  }
}

// A locked line, its two routers, and how many times its surplus would go round the circle.
pub data Lock { channel: Size, a: RouterId, b: RouterId, laps: Int }

pub fn Network.locks(self) -> List<Lock> {
  claim every lock in result { @is_locked(lock.channel) }

  var locks = List<Lock>()
  for line in 0..@channels.size / 2 {
    if @lock_at(2 * line) is some(lock) { locks.push(lock) }
  }

  locks
}

fn Network.lock_at(self, out: Size) -> Lock? {
  claim (result is not none) == @is_locked(out)
  claim if result is some(lock) { lock.channel == out }

  there = @channels[out]
  back = @channels[out + 1]
  is_line = there.from == back.to and there.to == back.from and there.from != there.to
  if @rules.scheme is :plain or not is_line { return none }
  a = @routers[there.from]
  b = @routers[back.from]
  if not a.has_copy or not b.has_copy { return none }
  surplus =
    try measure_share(a.sent, there.next, b.sent) + try measure_share(b.sent, back.next, a.sent)
  if surplus <= 0 { return none }
  Lock { channel: out, a: there.from, b: back.from, laps: surplus / numbering.circle_size }
}

// Returns none unless the updates make a chain.
fn measure_share(sent: [Sent], next: Size, reader: [Sent]) -> Int? {
  claim (result is not none) == is_chain(sent, next)
  claim if result is some(steps) { steps == share(sent, next, reader) }

  last_read = try sent.get(next - 1)?.update.number
  if last_read < 0 { return none }
  var total = 0
  for i in next..sent.size {
    invariant is_chain(sent[..i], next) and total == unread_steps(sent[..i], next)

    (earlier, later) = (sent[i - 1].update.number, sent[i].update.number)
    if later < 0 or not Scheme.circle.beats(later, earlier) { return none }
    total += numbering.steps(earlier, later)
  }

  total - numbering.steps(last_read, reader[reader.size - 1].update.number)
}

// However many more ticks go by with no new fault, a locked network still has an update waiting.
pub fn stays_busy(take network: Network, out: Size, ticks: Size) -> Bool {
  proved require network.is_locked(out)
  claim result

  for _ in 0..ticks {
    invariant network.is_locked(out)

    network.tick([])
  }

  network.waiting() > 0
}
