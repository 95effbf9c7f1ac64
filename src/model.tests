// Compares whole runs with a slow model that's written from README.md. It has real inboxes and
// ages that count up, and shares no code with the simulator.
import ./cases { Case, Action, Pick, When }
import ./script
import ./trial

pub data Message {
  number: Int,
  news: Int,
  age: Int = 0,
  is_flush: Bool = false,
  trail: List<(Int, Text)> = [],  // each number that it has had, and how it got that
}

pub fn Message.origin(self) -> Text {
  @trail.first_where(((number, _)) => number == @number)?.1
    else panic("it got its number somewhere")
}

pub data Letter { message: Message, from: Int, to: Int, link: Int, sent: Int }

pub type Way = read | issued | damaged
pub data Taking { router: Int, tick: Int, message: Message, way: Way }

pub data Model {
  scheme: Text,
  case: Case,
  events: List<(When, Action)>,
  links: List<(Int, Int)>,
  cut_links: Set<Int> = Set(),
  patched: Set<Int> = Set(),
  source: Int,
  copies: List<Message?>,
  taken_at: List<Int>,
  letters: List<Letter> = [],
  news: Int = 0,
  now: Int = 0,
  history: List<Taking> = [],
  missed_flips: List<(Int, Int)> = [],  // each tick and router
  waiting: List<Int> = [0],             // the number of letters after each tick, from tick 0
  missing: List<Int> = [0],             // and of routers without the latest news
}

// Whether each of these two can take updates from the other.
pub fn Model.can_trade(self, a: Int, b: Int) -> Bool {
  link = @links.find((a, b)) else @links.find((b, a)) else return false
  not @cut_links.has(link) and not @patched.has(a) and not @patched.has(b)
}

fn Model.is_newer(self, a: Message, b: Message) -> Bool {
  (n, m) = (a.number, b.number)
  if @scheme == "plain" { return (n, a.is_flush) > (m, b.is_flush) }
  if n < 0 or m < 0 { return n > m }
  (n > m and n - m <= 32) or (n < m and m - n > 32)
}

fn Model.is_dead(self, message: Message) -> Bool {
  @scheme == "plain"
    and message.age >= if message.is_flush { @case.life() / 4 } else { @case.life() }
}

fn Model.hold(edit self, name: Int, take message: Message, way: Way) {
  if way is not :read {
    verb = if way is :issued { "issued by" } else { "damaged in" }
    message.trail.push((message.number, "{verb} {@case.names()[name]} at tick {@now}"))
  }

  @copies[name] = message
  @taken_at[name] = @now
  @history.push(Taking { router: name, tick: @now, message, way })
  for link, (a, b) in @links {
    if (name == a or name == b) and not @cut_links.has(link) {
      @letters.push(Letter { message, from: name, to: a + b - name, link, sent: @now })
    }
  }
}

fn Model.successor(self, last: Message?) -> Message? {
  news = @news
  message = last else return Message { number: if @scheme == "lollipop" { -64 } else { 0 }, news }
  if message.number != 63 { return Message { number: message.number + 1, news } }
  if @scheme != "plain" { return Message { number: 0, news } }
  if message.is_flush { none } else { Message { number: 63, news, is_flush: true } }
}

fn Model.originate(edit self) {
  if @successor(@copies[@source]) is some(message) { @hold(@source, message, :issued) }
}

fn Model.apply(edit self, action: Action) {
  match action {
    :send => {
      @news += 1
      @originate()
    }
    :flip(pick, bits) => @flip(@case.router(pick), bits.map(bit => 2.pow(bit)))
    :reboot(pick) => @reboot(@case.router(pick))
    :reboot_all => for name in 0..@copies.size { @reboot(name) }
    :remedy(:cut(pick)) => @cut(@case.link(pick))
    :remedy(:restore(pick)) => @restore(@case.link(pick))
    :remedy(:patch(some(pick))) => @patched.add(@case.router(pick))
    :remedy(:patch(none)) => for name in 0..@copies.size { @patched.add(name) }
    :remedy(:unpatch(some(pick))) => @patched.retain(name => name != @case.router(pick))
    :remedy(:unpatch(none)) => @patched = Set()
  }
}

fn Model.cut(edit self, link: Int) {
  @cut_links.add(link)
  @letters.retain(letter => letter.link != link)
}

fn Model.restore(edit self, link: Int) {
  if not @cut_links.has(link) { return }
  @cut_links.retain(each => each != link)
  (a, b) = @links[link]
  @repeat(a, b, link)
  @repeat(b, a, link)
}

fn Model.repeat(edit self, from: Int, to: Int, link: Int) {
  if @copies[from] is some(message) and not @cut_links.has(link) {
    @letters.push(Letter { message, from, to, link, sent: @taken_at[from] })
  }
}

fn Model.flip(edit self, name: Int, worths: [Int]) {
  var message = copy @copies[name] else {
    @missed_flips.push((@now, name))
    return
  }

  for worth in worths {
    message.number += if (message.number + 64) / worth % 2 == 1 { -worth } else { worth }
  }

  @hold(name, message, :damaged)
}

fn Model.reboot(edit self, name: Int) {
  @copies[name] = none
  @letters.retain(letter => letter.from != name and letter.to != name)
  for link, (a, b) in copy @links {
    if name == a or name == b { @repeat(a + b - name, name, link) }
  }

  if name == @source { @apply(:send) }
}

fn Model.read_one(edit self, name: Int) {
  at = @letters.find_min_by(letter => (letter.to != name, letter.sent, letter.link)) else return
  if @letters[at].to != name or @letters[at].sent == @now { return }
  message = @letters.remove(at).message
  if @patched.has(name) or @is_dead(message) { return }
  own = @copies[name] else {
    @hold(name, message, :read)
    return
  }

  if not @is_newer(message, own) { return }
  overtakes = name == @source and (@scheme == "plain" or own.number < 0)
  if overtakes and @successor(message) is some(next) {
    @hold(name, next, :issued)
  } else {
    @hold(name, message, :read)
  }
}

fn Model.tick(edit self) {
  @now += 1
  for edit letter in @letters { letter.message.age += 1 }
  for edit held in @copies {
    if edit held is some(message) { message.age += 1 }
  }

  for (when, action) in copy @events {
    if when.tick() == @now { @apply(action) }
  }

  for name in 0..@copies.size {
    if @copies[name] is some(message) and @is_dead(message) { @copies[name] = none }
  }

  age = @copies[@source]?.age
  if age is none or (@scheme == "plain" and age is some(ticks) and ticks >= @case.life() / 2) {
    @originate()
  }

  for name in 0..@copies.size { @read_one(name) }
  @waiting.push(@letters.size)
  @missing.push(@copies.count(held => held?.news != @news or held?.is_flush == true))
}

// The case's run under each scheme.
pub fn run_all(case: Case) -> List<Model> { run_until(case, case.limit()) }

pub fn run_until(case: Case, last_tick: Int) -> List<Model> {
  routers = case.names().size
  original = Message { number: case.start(), news: 0, trail: [(case.start(), "the original")] }
  ["circle", "lollipop", "plain"].map(scheme => {
    var model = Model {
      scheme,
      case,
      events: case.events(),
      links: case.links(),
      source: case.source(),
      copies: List.filled<Message?>(routers, original),
      taken_at: List.filled(routers, 0),
    }

    for _ in 0..last_tick { model.tick() }
    model
  })
}

pub type Ending = drained(Int) | overloaded(Int) | busy

pub fn Model.ending(self) -> Ending {
  settled = @events.map(event => event.0.tick()).filter(tick => tick <= @now).max() else 1
  lull = @waiting[settled..].find(0) else return :busy
  last_empty = @waiting.find_last_where(size => size == 0) else panic("there was a lull")
  if @now - last_empty > @case.life() / 2 {
    :overloaded(last_empty)
  } else {
    :drained(settled + lull)
  }
}

pub fn Model.up_to_date_since(self) -> Int? {
  last_gap = @missing.find_last_where(count => count > 0) else return 0
  if last_gap == @now { none } else { last_gap + 1 }
}

fn Model.allows(self, verdict: trial.Verdict) -> Bool {
  match @ending() {
    :busy => verdict is :endless(_) | :undecided
    :overloaded(tick) => verdict == :overloaded(tick)
    :drained(tick) => verdict == :drained(tick)
  }
}

fn expect_agreement(case: Case) {
  trials = trial.run_all(script.parse(case.text()), case.limit())
  for index, model in run_all(case) {
    actual = trials[index]
    network = actual.network
    expect actual.spans.map(span => span.peak)
      == model.waiting[1..].chunks((model.now + 9) / 10).filter_map(part => part.max())
    expect network.waiting() == model.letters.size
    expect network.routers.size - network.up_to_date() == model.missing[model.now]
    expect actual.up_to_date_since.map(tick => Int(tick)) == model.up_to_date_since()
    expect network.missed_flips.map(((tick, id)) => (Int(tick), Int(id))) == model.missed_flips
    for name, router in network.routers {
      expect router.held().map(held => (Int(held.number), Int(held.news), held.is_flush))
        == model.copies[name].map(held => (held.number, held.news, held.is_flush))
      expect router.sent[1..].map(entry => (Int(entry.tick), Int(entry.update.number)))
        == model.history
          .filter(each => each.router == name)
          .map(each => (each.tick, each.message.number))
    }

    expect model.allows(actual.verdict)
  }
}

test "all three schemes' runs agree with the model" (case: Case, when: When, pick: Pick) {
  expect_agreement(case)
  expect_agreement(case.with_storm(when, pick))
}

pub fn samples() -> List<Case> {
  untreated = cases.spread(400) + cases.rings(400)
  untreated + cases.with_remedies(untreated) + cases.bypassed_rings(400)
}

test "an even spread of runs agrees with the model" {
  for case in samples() { expect_agreement(case) }
}

test "the spread has each kind of run" {
  runs = samples().flat_map(case => run_all(case))
  expect runs.any(run => run.ending() is :overloaded(_))
  expect runs.any(run => run.ending() is :drained(_) and not run.letters.is_empty())
  expect runs.any(run => run.ending() is :busy and run.now > run.case.last_event_tick() + 200)
  expect runs.any(run => run.now == run.case.last_event_tick())
  expect runs.any(run => run.missed_flips.size > 1)
  expect runs.any(run => run.copies.size == 1)
  expect runs.any(run => run.patched.has(run.source) and run.patched.size < run.copies.size)
  expect runs.any(run => run.links.size < run.copies.size - 1)
  expect runs.any(run => 0 < run.missing[run.now] < run.copies.size)
  expect runs.any(run => run.up_to_date_since() is some(tick) and tick > 160)
  expect runs.any(
    run => run.case.lifetime_line is none and run.history.any(each => each.message.is_flush)
  )
}

fn expect_real_storms(case: Case) {
  trials = trial.run_all(script.parse(case.text()), case.limit())
  var models = run_all(case)
  for index, edit model in models {
    :endless(storm) = trials[index].verdict else continue
    ring = storm.lock.routers
    for i, name in ring { expect model.can_trade(name, ring[(i + 1) % ring.size]) }

    var earlier = Message { number: storm.circle[storm.circle.size - 1].update.number, news: 0 }
    for entry in storm.circle {
      later = Message { number: entry.update.number, news: 0 }
      expect model.is_newer(later, earlier)
      expect model.history.any(
        each => each.router == storm.router
          and each.tick == entry.tick
          and each.message.number == later.number
      )
      expect model.letters.any(
        letter => storm.lock.routers.has(letter.from)
          and storm.lock.routers.has(letter.to)
          and letter.message.number == later.number
          and letter.message.news == entry.update.news
      )
      earlier = later
    }

    for _ in 0..60 {
      model.tick()
      expect not model.letters.is_empty()
    }
  }
}

test "a run that's called endless stays busy in the model, where its circle is still waiting" (
  calm: Case,
  when: When,
  pick: Pick,
) {
  expect_real_storms(calm.with_storm(when, pick))
}

test "each run in the spread that's called endless stays busy in the model" {
  for case in samples() { expect_real_storms(case) }
}

// Of the two schemes that have a circle.
fn late_verdicts(case: Case) -> List<trial.Verdict> {
  trial.run_all(script.parse(case.text()), case.last_event_tick() + 288)[..2]
    .map(run => run.verdict)
}

test "given time, a run on a circle either drains or is proven endless" (
  calm: Case,
  when: When,
  pick: Pick,
) {
  expect not late_verdicts(calm).has(:undecided)
  expect not late_verdicts(calm.with_storm(when, pick)).has(:undecided)
}

test "given time, each run on a circle in the spread is decided, even if no single link is locked" {
  verdicts = samples().flat_map(case => late_verdicts(case))
  expect not verdicts.has(:undecided)
  expect verdicts.count(each => each is :endless(storm) and storm.lock.routers.size > 2) >= 5
}

test "storms on one link and storms round a ring each outlive a cut, and a patch" {
  var survivors = Set<(Text, Bool)>()
  for case in samples() {
    :endless(storm) = late_verdicts(case)[0] else continue
    (model, is_ring) = (run_all(case)[0], storm.lock.routers.size > 2)
    if not model.cut_links.is_empty() { survivors.add(("cut", is_ring)) }
    if not model.patched.is_empty() { survivors.add(("patch", is_ring)) }
  }

  expect survivors.size == 4
}

fn peeks_at(case: Case, tick: Int) -> List<trial.Peek> {
  trial.run_all(script.parse(case.text()), case.limit(), tick).filter_map(run => run.peek)
}

fn expect_true_peeks(case: Case, tick: Int) {
  (peeks, whole_runs) = (peeks_at(case, tick), run_all(case))
  for index, model in run_until(case, tick) {
    (peek, from_then_on) = (peeks[index], whole_runs[index].waiting[tick..])
    expect peek.tick == tick and peek.waiting == from_then_on[0] and model.allows(peek.verdict)
    if peek.verdict is :endless(_) {
      expect tick >= case.last_event_tick() and not from_then_on.has(0)
    }
  }

  // The model can't tell endless from undecided, but a run that stops at that tick can.
  if tick >= case.last_event_tick() {
    expect peeks.map(peek => peek.verdict)
      == trial.run_all(script.parse(case.text()), tick).map(run => run.verdict)
  }
}

test "a peek agrees with the model, and is never endless in a run that empties later" (
  calm: Case,
  when: When,
  pick: Pick,
  moment: When,
) {
  for case in [calm, calm.with_storm(when, pick)] {
    expect_true_peeks(case, min(moment.tick(), case.limit()))
  }
}

test "peeks all through the spread agree with the model, and have each kind of verdict" {
  set_time_limit(120s)
  var seen = Set<(Int, Bool)>()
  for index, case in samples() {
    tick = 1 + index * 37 % case.limit()
    expect_true_peeks(case, tick)
    for peek in peeks_at(case, tick) {
      kind = match peek.verdict {
        :drained(_) => 0
        :overloaded(_) => 1
        :undecided => 2
        :endless(_) => 3
      }

      seen.add((kind, tick < case.last_event_tick()))
    }
  }

  // Each verdict, before and after the last event, except endless before it.
  expect seen.size == 7 and not seen.has((3, true))
}
