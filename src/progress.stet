// Plays a script a tick at a time, and keeps what the chart and the verdict will need.
part of trial

// A run, as far as it has got.
type Progress {
  network: Network,
  next_event: Size = 0,  // its position in the script's events
  spans: List<Span> = [],
  lulls: Lulls = Lulls {},
  up_to_date_since: Tick? = 0,
}

fn Progress.new(script: Script, scheme: Scheme) -> Progress {
  claim result.is_true_of(script)
    and result.network.rules.scheme == scheme
    and result.network.now == 0

  rules = Rules { scheme, lifetime: script.lifetime }
  Progress { network: Network(rules, script.topology, script.source, script.number) }
}

fn Progress.play_until(edit self, last: Tick, script: Script, span_ticks: Int) {
  proved require @is_true_of(script) and @network.now <= last
  claim @is_true_of(script) and @network.rules == old @network.rules and @network.now == last
  claim if old @network.now == last { identical(self, old self) }

  while @network.now < last { @play_tick(script, span_ticks) }
}

fn Progress.play_tick(edit self, script: Script, span_ticks: Int) {
  proved require @is_true_of(script)
  claim @is_true_of(script) and @network.rules == old @network.rules
  claim @network.now == old @network.now + 1

  tick = @network.now + 1
  actions = take_actions(script, edit @next_event, tick)
  @network.tick(actions)

  waiting = @network.waiting()
  prove waiting == waiting_after(script, @network.rules.scheme, tick)
  add_to_chart(edit @spans, span_ticks, tick, waiting)
  proof only_events_move_settled(script, tick)
  @lulls.note(tick, waiting, had_event: not actions.is_empty())
  @note_news()
}

fn Progress.note_news(edit self) {
  is_up_to_date = @network.up_to_date() == @network.routers.size
  @up_to_date_since = if is_up_to_date { @up_to_date_since else @network.now } else { none }
}

// The events from this index on are those that come at this tick or later.
spec fn is_first_from(events: [Event], index: Size, tick: Int) -> Bool {
  index <= events.size and every i, event in events { (i >= index) == (event.tick >= tick) }
}

// Returns a tick's actions, and moves `next_event` past them.
fn take_actions(script: Script, edit next_event: Size, tick: Tick) -> List<Action> {
  proved require is_first_from(script.events, next_event, tick)
  claim result == actions_at(script.events, tick)
  claim is_first_from(script.events, next_event, tick + 1)
  claim script.events[..next_event]
    == script.events[..old next_event] + result.map(action => Event { tick, action })

  var actions = List<Action>()
  while script.events.get(next_event) is some(event) and event.tick == tick {
    actions.push(event.action)
    next_event += 1
  }

  actions
}

// A lull is a tick that left every queue empty.
type Lulls {
  first: Tick? = none,  // from the latest event on
  last: Tick = 0,
}

fn Lulls.note(edit self, tick: Tick, waiting: Int, had_event: Bool) {
  if had_event { @first = none }
  if waiting == 0 {
    @first = @first else tick
    @last = tick
  }
}

fn add_to_chart(edit spans: List<Span>, span_ticks: Int, tick: Tick, waiting: Int) {
  if edit spans.last() is some(span) and tick < span.first + span_ticks {
    span.last = tick
    span.peak = max(span.peak, waiting)
  } else {
    spans.push(Span { first: tick, last: tick, peak: waiting })
  }
}
