// What a run's chart and verdict have to be true of: the script's own network, played from the
// start.
part of trial

// These two are optional only because a proof doesn't know that code returns.
fn start_of(script: Script, scheme: Scheme) -> Network? {
  Network(
    Rules { scheme, lifetime: script.lifetime },
    script.topology,
    script.source,
    script.number,
  )
}

fn after_tick(network: Network, actions: [Action]) -> Network? {
  var later = copy network
  later.tick(actions)
  later
}

spec fn actions_at(events: [Event], tick: Int) -> [Action] {
  events.filter(event => event.tick == tick).map(event => event.action)
}

pub spec fn replay(script: Script, scheme: Scheme, ticks: Int) -> Network? {
  if ticks <= 0 { return start_of(script, scheme) }
  after_tick(try replay(script, scheme, ticks - 1), actions_at(script.events, ticks))
}

spec fn waiting_after(script: Script, scheme: Scheme, tick: Int) -> Int {
  if replay(script, scheme, tick) is some(network) { network.unread() } else { -1 }
}

spec fn Span.is_true_of(self, script: Script, scheme: Scheme) -> Bool {
  (every tick in @first..=@last { waiting_after(script, scheme, tick) <= @peak })
    and any tick in @first..=@last { waiting_after(script, scheme, tick) == @peak }
}

// The spans cover these ticks with no gap or overlap, and each has its true peak.
pub spec fn is_chart_of(spans: [Span], script: Script, scheme: Scheme, ticks: Int) -> Bool {
  if spans.is_empty() { return ticks == 0 }
  spans[0].first == 1
    and spans[spans.size - 1].last == ticks
    and (every i in 1..spans.size { spans[i].first == spans[i - 1].last + 1 })
    and every span in spans { span.is_true_of(script, scheme) }
}

spec fn is_busy(script: Script, scheme: Scheme, first: Int, last: Int) -> Bool {
  every tick in first..=last { waiting_after(script, scheme, tick) > 0 }
}

// The first tick that can count as drained, given the events up to now.
spec fn settled(script: Script, now: Int) -> Int {
  script.events.filter(event => event.tick <= now).last()?.tick else 1
}

// This is why `Lulls.note` forgets the first lull just when a tick has an event.
proof fn only_events_move_settled(script: Script, tick: Int) {
  claim settled(script, tick)
    == if actions_at(script.events, tick).is_empty() { settled(script, tick - 1) } else { tick }
}

spec fn is_first_lull(script: Script, scheme: Scheme, tick: Int, now: Int) -> Bool {
  settled(script, now) <= tick <= now
    and is_busy(script, scheme, settled(script, now), tick - 1)
    and waiting_after(script, scheme, tick) == 0
}

spec fn Lulls.is_true_of(self, script: Script, scheme: Scheme, now: Int) -> Bool {
  @last <= now
    and is_busy(script, scheme, @last + 1, now)
    and if @first is some(lull) {
      is_first_lull(script, scheme, lull, now) and waiting_after(script, scheme, @last) == 0
    } else {
      is_busy(script, scheme, settled(script, now), now)
    }
}

// The network has faced just the events up to now, and all that's been noted of it is true.
spec fn Progress.is_true_of(self, script: Script) -> Bool {
  (scheme, now) = (@network.rules.scheme, @network.now)
  replayed = replay(script, scheme, now) else return false
  identical(replayed, @network)
    and @network.rules.lifetime == script.lifetime
    and is_first_from(script.events, @next_event, now + 1)
    and @network.faced == script.events[..@next_event]
    and is_chart_of(@spans, script, scheme, now)
    and @lulls.is_true_of(script, scheme, now)
}

pub spec fn Verdict.fits_queues(self, script: Script, scheme: Scheme, limit: Tick) -> Bool {
  match self {
    :drained(tick) => is_first_lull(script, scheme, tick, limit)
    :overloaded(tick) => tick < limit
      and waiting_after(script, scheme, tick) == 0
      and is_busy(script, scheme, tick + 1, limit)
    :endless(_) | :undecided => is_busy(script, scheme, settled(script, limit), limit)
  }
}

// The count and the verdict are those of the script's own network at that tick. It's only called
// endless if it has a locked loop, and no event is still to come.
pub spec fn Peek.is_true_of(self, script: Script, scheme: Scheme) -> Bool {
  network = replay(script, scheme, @tick) else return false
  @waiting == network.unread()
    and @verdict.fits_queues(script, scheme, @tick)
    and if @verdict is :endless(found) {
      found.is_true_of(network) and every event in script.events { event.tick <= @tick }
    } else {
      true
    }
}
