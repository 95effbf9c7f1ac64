// Plays a script under each scheme, and judges how it went.
part progress, replay

import ./network { Action, Event, Network }
import ./numbering { Scheme }
import ./router { Rules, Tick }
import ./script { Script }
import ./storm { Storm }

const max_spans = 10
pub const max_ticks = 10_000

// A tick that a run can reach.
pub type RunTick = Int where 1 <= it <= max_ticks

// A run's last tick.
pub type Limit = RunTick

pub type Verdict =
  | drained(Tick)     // the first tick, from the latest event on, that left every queue empty
  | overloaded(Tick)  // they drained, but refreshes have kept them busy since this tick
  | endless(Storm)
  | undecided  // they haven't drained, and no storm is proven, so either may still happen

// The most updates that were waiting after any of these ticks.
pub data Span { first: Tick, last: Tick, peak: Int }

// How things stood at the end of one tick, judged from the ticks and events up to then.
pub data Peek { tick: Tick, verdict: Verdict, waiting: Int }

pub data Trial {
  network: Network,  // as the run left it
  spans: List<Span>,
  verdict: Verdict,
  up_to_date_since: Tick?,  // from when every router has had the latest news
  peek: Peek?,
}

// The run went on to the limit under this scheme, and met each of the script's events once, in
// order and at its tick, and no others. So no event is left that could have changed the verdict.
pub spec fn Trial.is_run_of(self, script: Script, scheme: Scheme, limit: Tick) -> Bool {
  @network.rules == Rules { scheme, lifetime: script.lifetime }
    and @network.now == limit
    and @network.faced == script.events
}

// The results are those of the script's own network, source and starting number.
pub spec fn Trial.is_accurate(self, script: Script) -> Bool {
  (scheme, limit) = (@network.rules.scheme, @network.now)
  replay(script, scheme, limit) is some(replayed)
    and identical(replayed, @network)
    and is_chart_of(@spans, script, scheme, limit)
    and @verdict.fits_queues(script, scheme, limit)
    and if @peek is some(peek) { peek.is_true_of(script, scheme) } else { true }
}

// A run is called endless only if it ended with a locked loop, and the circle shown is a real one.
// `stays_busy` in src/lock.stet shows that such a run never drains.
pub spec fn Trial.is_honest(self) -> Bool {
  if @verdict is :endless(found) { found.is_true_of(@network) } else { true }
}

// The run has a peek just if one was asked for, and one at its last tick agrees with its verdict.
pub spec fn Trial.peeks_at(self, wanted: RunTick?) -> Bool {
  peek = @peek else return wanted is none
  wanted is some(tick) and peek.tick == tick and (tick < @network.now or peek.verdict == @verdict)
}

pub spec fn is_fair_comparison(trials: [Trial], script: Script, limit: Tick) -> Bool {
  trials.size == 3
    and trials[0].is_run_of(script, :circle, limit)
    and trials[1].is_run_of(script, :lollipop, limit)
    and trials[2].is_run_of(script, :plain, limit)
    and every trial in trials { trial.is_honest() and trial.is_accurate(script) }
}

pub type LimitTooEarly { pub last_event: Tick }
pub type PeekTooLate { pub last_tick: Tick }

// A round number that leaves some time after the script's last event.
pub fn default_limit(script: Script) -> Limit {
  claim never panics
  claim every event in script.events { event.tick + 200 <= result }

  (script.last_tick() + 200).round_up(100)
}

pub fn run_all(script: Script, limit: Limit, peek_at: RunTick? = none) -> List<Trial> {
  claim fails
    == ((any event in script.events { event.tick > limit })
      or (peek_at is some(tick) and tick > limit))
  claim if succeeds { is_fair_comparison(result, script, limit) }

  // README.md's limit is spelled out, so that raising `max_ticks` by mistake breaks the proof.
  claim if succeeds {
    every trial in result { trial.network.now <= 10_000 }
  }

  claim if succeeds {
    every trial in result { trial.peeks_at(peek_at) }
  }

  // An event that was cut off might have changed any verdict.
  if script.last_tick() > limit { fail LimitTooEarly { last_event: script.last_tick() } }
  if peek_at is some(tick) and tick > limit { fail PeekTooLate { last_tick: limit } }
  Scheme.all.map(scheme => run(script, scheme, limit, peek_at))
}

fn run(script: Script, scheme: Scheme, limit: Limit, peek_at: RunTick?) -> Trial {
  proved require every event in script.events { event.tick <= limit }
  proved require if peek_at is some(tick) { tick <= limit }
  claim result.is_run_of(script, scheme, limit) and result.is_honest()
  claim result.is_accurate(script) and result.peeks_at(peek_at)

  span_ticks = limit.ceil_div(max_spans)
  var progress = Progress(script, scheme), peek: Peek? = none
  if peek_at is some(tick) {
    progress.play_until(tick, script, span_ticks)
    peek = Peek { tick, verdict: judge(script, progress), waiting: progress.network.waiting() }
  }

  progress.play_until(limit, script, span_ticks)
  verdict = judge(script, progress)
  Progress { network, spans, up_to_date_since, .. } = take progress
  Trial { network, spans, verdict, up_to_date_since, peek }
}

fn judge(script: Script, progress: Progress) -> Verdict {
  Progress { network, lulls, .. } = progress
  if lulls.first is some(tick) {
    // A run may happen to end during a refresh. It's only a backlog if that outlasts the next one.
    has_backlog = network.now - lulls.last > network.rules.refresh_interval()
    return if has_backlog { :overloaded(lulls.last) } else { :drained(tick) }
  }

  // No storm is endless while an event that might cure it is still to come.
  if network.now < script.last_tick() { return :undecided }
  if storm.find(network) is some(found) { :endless(found) } else { :undecided }
}
