// Tells a storm that can never end from one that just hasn't ended yet.
//
// Take a loop of routers whose numbers are on the circle. The shortest is two neighbors, there and
// back. Each router has sent the next a chain of updates, every one beating the last. Add up how
// many steps the unread parts of the chains go forward, and take away how far each router is
// already ahead of the last update that it read from the one before. What's left is the loop's
// surplus.
//
// Reading an update never shrinks the surplus, since a router that moves forward sends those same
// steps on, and one that doesn't was already past them. Nor does taking an update from outside the
// loop, for the same reason. And a surplus above zero needs an unread update. So once there is one,
// the loop is locked: it's never quiet again, whoever reads what in whichever order. That's what
// `stays_busy` claims, at the end of this file.
//
// None of that holds of a loop through a cut link or a patched router, so such a loop is never
// locked.
part of network

// The steps forward in the updates from `next` on.
spec fn unread_steps(sent: [Sent], next: Int) -> Int {
  if not (1 <= next < sent.size) { return 0 }
  last = sent.size - 1
  unread_steps(sent[..last], next)
    + numbering.steps(sent[last - 1].update.number, sent[last].update.number)
}

// From the last update that was read on, all are on the circle, and each beats the one before.
spec fn is_chain(sent: [Sent], next: Int) -> Bool {
  1 <= next <= sent.size
    and (every i in next - 1..sent.size { sent[i].update.number >= 0 })
    and every i in next..sent.size {
      Scheme.circle.beats(sent[i].update.number, sent[i - 1].update.number)
    }
}

// One channel's share of the surplus. The reader's own history is `reader`.
spec fn share(sent: [Sent], next: Int, reader: [Sent]) -> Int {
  if not (1 <= next <= sent.size and reader.size > 0) { return 0 }
  ahead = numbering.steps(sent[next - 1].update.number, reader[reader.size - 1].update.number)
  unread_steps(sent, next) - ahead
}

// The channel carries a chain between two routers whose copies are on the circle, and its reader
// isn't patched.
spec fn Network.is_steady(self, channel: Int) -> Bool {
  Channel { from, to, next: some(next) } = @channels.get(channel) else return false
  @rules.scheme is not :plain
    and from != to
    and @is_on_circle(from)
    and @is_on_circle(to)
    and not @routers[to].is_patched
    and is_chain(@routers[from].sent, next)
}

spec fn Network.is_on_circle(self, id: Int) -> Bool {
  holder = @routers.get(id) else return false
  holder.has_copy and holder.sent.size > 0 and holder.sent[holder.sent.size - 1].update.number >= 0
}

spec fn Network.share_of(self, channel: Int) -> Int {
  Channel { from, to, next: some(next) } = @channels.get(channel) else return 0
  if from >= @routers.size or to >= @routers.size { return 0 }
  share(@routers[from].sent, next, @routers[to].sent)
}

spec fn Network.surplus(self, path: [Size]) -> Int { path.sum(channel => @share_of(channel)) }

spec fn Network.leads_to(self, channel: Size, following: Size) -> Bool {
  channel < @channels.size
    and following < @channels.size
    and @channels[channel].to == @channels[following].from
}

spec fn Network.is_steady_path(self, path: [Size]) -> Bool {
  path.size > 0
    and (every channel in path { @is_steady(channel) })
    and every i in 1..path.size { @leads_to(path[i - 1], path[i]) }
}

// Whether these channels, in this order, make a locked loop.
pub spec fn Network.is_locked(self, path: [Size]) -> Bool {
  @is_steady_path(path) and @leads_to(path[path.size - 1], path[0]) and @surplus(path) > 0
}

pub spec fn Network.keeps_locks_of(self, earlier: Network) -> Bool {
  every path: List<Size> {
    if earlier.is_locked(path) { @is_locked(path) }
  }
}

// A locked loop, its routers, and how many times its surplus would go round the circle.
pub data Lock { channels: List<Size>, routers: List<RouterId>, laps: Int }

pub spec fn Network.has_lock(self, lock: Lock) -> Bool {
  @is_locked(lock.channels)
    and lock.routers.size == lock.channels.size
    and (every i, channel in lock.channels { @channels.get(channel)?.from == lock.routers[i] })
    and lock.laps * 64 == @surplus(lock.channels)
}

// The update has been sent on this channel, and not yet read.
spec fn Network.is_unread(self, update: Update, channel: Int) -> Bool {
  Channel { from, next: some(next), .. } = @channels.get(channel) else return false
  sender = @routers.get(from) else return false
  any i in next..sender.sent.size { sender.sent[i].update == update }
}

pub spec fn Network.is_waiting_on(self, lock: Lock, update: Update) -> Bool {
  any channel in lock.channels { @is_unread(update, channel) }
}

pub fn Network.carries(self, lock: Lock, update: Update) -> Bool {
  claim result == @is_waiting_on(lock, update)

  lock.channels.any(channel => {
    Channel { from, next: some(next), .. } = @channels[channel] else return false
    @routers[from].sent[next..].any(entry => entry.update == update)
  })
}

// The locked links, or if there are none, a longer loop that's locked.
pub fn Network.locks(self) -> List<Lock> {
  claim every lock in result { @has_lock(lock) }

  var locks = List<Lock>()
  for link in 0..@channels.size / 2 {
    if @lock_on(channels_of(link)) is some(lock) { locks.push(lock) }
  }

  if locks.is_empty() and @lock_on(@loop_with_surplus()) is some(lock) { locks.push(lock) }
  locks
}

// Three numbers can chase each other round a ring for ever, and never crowd onto one link. This
// proposes such a loop's channels, or else none at all, and `lock_on` decides.
fn Network.loop_with_surplus(self) -> List<Size> {
  var steady = List<Size>(), edges = List<(Int, Int)>(), costs = List<i32>()
  for index, channel in @channels {
    // The search is quadratic on a long path, so it keeps to the routers that a flood has reached.
    if @routers[channel.from].sent.size == 1 { continue }
    steps = @measure_channel(index) else continue
    steady.push(index)
    edges.push((channel.from, channel.to))
    costs.push(i32(-min(steps, i32.max_value())))
  }

  flooded = graph.Network.from_edges(@routers.size, edges) else panic("channels join real routers")
  _ = flooded.bellman_ford(List.filled_by(@routers.size, id => id), costs) catch cycle {
    return cycle.edges.map(edge => steady[edge])
  }

  []
}

fn Network.lock_on(self, path: [Size]) -> Lock? {
  claim (result is not none) == @is_locked(path)
  claim if result is some(lock) { lock.channels == path and @has_lock(lock) }

  var surplus = 0, at = @channels[try path.last()].to
  for i, channel in path {
    invariant surplus == @surplus(path[..i])
    invariant at == @channels[path[if i == 0 { path.size - 1 } else { i - 1 }]].to
    invariant i == 0 or (@is_steady_path(path[..i]) and @leads_to(path[path.size - 1], path[0]))

    if @channels[channel].from != at { return none }
    surplus += try @measure_channel(channel)
    at = @channels[channel].to
  }

  if surplus <= 0 { return none }
  proof surplus_is_whole_laps(self, path)
  routers: List<RouterId> = path.map(channel => @channels[channel].from)
  Lock { channels: path, routers, laps: surplus / numbering.circle_size }
}

fn Network.measure_channel(self, channel: Size) -> Int? {
  claim (result is not none) == @is_steady(channel)
  claim if result is some(steps) { steps == @share_of(channel) }

  Channel { from, to, next: some(next) } = @channels[channel] else return none
  if @rules.scheme is :plain or from == to or not @routers[from].has_copy { return none }
  if @routers[to].is_patched or (try @routers[to].held()).number < 0 { return none }
  measure_share(@routers[from].sent, next, @routers[to].sent)
}

// Returns none unless the updates make a chain.
fn measure_share(sent: [Sent], next: Size, reader: [Sent]) -> Int? {
  claim (result is not none) == is_chain(sent, next)
  claim if result is some(steps) { steps == share(sent, next, reader) }

  last_read = try sent.get(next - 1)?.update.number
  if last_read < 0 { return none }
  var total = 0
  for i in next..sent.size {
    invariant is_chain(sent[..i], next) and total == unread_steps(sent[..i], next)

    (earlier, later) = (sent[i - 1].update.number, sent[i].update.number)
    if later < 0 or not Scheme.circle.beats(later, earlier) { return none }
    total += numbering.steps(earlier, later)
  }

  total - numbering.steps(last_read, reader[reader.size - 1].update.number)
}

// ENDLESS rests on this claim: however many more ticks go by with no new event, a locked network
// still has an update waiting. The other claims only show that an endless run has a locked loop.
//
// So keep it, although nothing calls it. It's here to be proved, and is ordinary code only because
// a claim can't call `tick`, which edits the network.
pub fn stays_busy(take network: Network, path: List<Size>, ticks: Size) -> Bool {
  proved require network.is_locked(path)
  claim result

  for _ in 0..ticks {
    invariant network.is_locked(path)

    network.tick([])
  }

  proof surplus_needs_unread_update(network, path)
  network.waiting() > 0
}
