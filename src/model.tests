// Compares whole runs with a slow model that's written from README.md. It has real inboxes and
// ages that count up, and shares no code with the simulator.
import ./script
import ./trial

type Name = Int where 0 <= it <= 4
type BitNumber = Int where 0 <= it <= 5
type When = Int where 1 <= it <= 12
type Start = Int where 0 <= it <= 63
type Life = Int where 4 <= it <= 60
type Fault = send | flip(Name, BitNumber) | reboot(Name) | reboot_all | three_copies(Name)
type Faults = List<(When, Fault)> where it.size <= 8

// A line of five routers, with some more links.
data Case {
  extra_links: List<(Name, Name)>,
  source: Name,
  start: Start,
  life: Life,
  faults: Faults,
}

fn Case.links(self) -> List<(Int, Int)> {
  var links: List<(Int, Int)> = [(0, 1), (1, 2), (2, 3), (3, 4)]
  for (a, b) in @extra_links {
    if a != b { links.push_unique((min(a, b), max(a, b))) }
  }

  links
}

// Flipping the bits worth 32, 16, 32 and 16 visits three more points that are spread round the
// circle.
const spreading_bits = [4, 5, 4, 5]

fn Case.text(self) -> Text {
  var lines = @links().map(((a, b)) => "link {a} {b}")
  lines.push("source {@source} {@start}\nlifetime {@life}")
  for (tick, fault) in @faults {
    match fault {
      :send => lines.push("at {tick} send")
      :flip(name, bit) => lines.push("at {tick} flip {name} {bit}")
      :reboot(name) => lines.push("at {tick} reboot {name}")
      :reboot_all => lines.push("at {tick} reboot all")
      :three_copies(name) => for bit in spreading_bits { lines.push("at {tick} flip {name} {bit}") }
    }
  }

  lines.join("\n")
}

data Message { number: Int, news: Int, age: Int = 0, is_flush: Bool = false }
data Letter { message: Message, from: Int, to: Int, line: Int, sent: Int }

data Model {
  scheme: Text,
  case: Case,
  copies: List<Message?>,
  taken_at: List<Int>,
  history: List<(Int, Int, Int)> = [],  // each router, tick and number that it took
  letters: List<Letter> = [],
  news: Int = 0,
  now: Int = 0,
}

fn Model.is_newer(self, a: Message, b: Message) -> Bool {
  (n, m) = (a.number, b.number)
  if @scheme == "plain" { return (n, a.is_flush) > (m, b.is_flush) }
  if n < 0 or m < 0 { return n > m }
  (n > m and n - m <= 32) or (n < m and m - n > 32)
}

fn Model.is_dead(self, message: Message) -> Bool {
  @scheme == "plain" and message.age >= if message.is_flush { @case.life / 4 } else { @case.life }
}

fn Model.hold(edit self, name: Int, message: Message) {
  @copies[name] = message
  @taken_at[name] = @now
  @history.push((name, @now, message.number))
  for line, (a, b) in @case.links() {
    if name == a or name == b {
      @letters.push(Letter { message, from: name, to: a + b - name, line, sent: @now })
    }
  }
}

fn Model.successor(self, last: Message?) -> Message? {
  news = @news
  message = last else return Message { number: if @scheme == "lollipop" { -64 } else { 0 }, news }
  if message.number != 63 { return Message { number: message.number + 1, news } }
  if @scheme != "plain" { return Message { number: 0, news } }
  if message.is_flush { none } else { Message { number: 63, news, is_flush: true } }
}

fn Model.originate(edit self) {
  if @successor(@copies[@case.source]) is some(message) { @hold(@case.source, message) }
}

fn Model.suffer(edit self, fault: Fault) {
  match fault {
    :send => {
      @news += 1
      @originate()
    }
    :flip(name, bit) => if @copies[name] is some(message) {
      worth = 2.pow(bit)
      change = if (message.number + 64) / worth % 2 == 1 { -worth } else { worth }
      @hold(name, Message { ..message, number: message.number + change })
    }
    :three_copies(name) => for bit in spreading_bits { @suffer(:flip(name, bit)) }
    :reboot_all => for name in 0..5 { @suffer(:reboot(name)) }
    :reboot(name) => {
      @copies[name] = none
      @letters.retain(letter => letter.from != name and letter.to != name)
      for line, (a, b) in @case.links() {
        from = a + b - name
        if (name == a or name == b) and @copies[from] is some(message) {
          @letters.push(Letter { message, from, to: name, line, sent: @taken_at[from] })
        }
      }

      if name == @case.source { @suffer(:send) }
    }
  }
}

fn Model.read_one(edit self, name: Int) {
  at = @letters.find_min_by(letter => (letter.to != name, letter.sent, letter.line)) else return
  if @letters[at].to != name or @letters[at].sent == @now { return }
  message = @letters.remove(at).message
  if @is_dead(message) { return }
  own = @copies[name] else {
    @hold(name, message)
    return
  }

  if not @is_newer(message, own) { return }
  overtakes = name == @case.source and (@scheme == "plain" or own.number < 0)
  @hold(name, if overtakes { @successor(message) else message } else { message })
}

fn Model.tick(edit self) {
  @now += 1
  for edit letter in @letters { letter.message.age += 1 }
  for edit held in @copies {
    if edit held is some(message) { message.age += 1 }
  }

  for (tick, fault) in copy @case.faults {
    if tick == @now { @suffer(fault) }
  }

  for name in 0..5 {
    if @copies[name] is some(message) and @is_dead(message) { @copies[name] = none }
  }

  age = @copies[@case.source]?.age
  if age is none or (@scheme == "plain" and age is some(ticks) and ticks >= @case.life / 2) {
    @originate()
  }

  for name in 0..5 { @read_one(name) }
}

fn Model.start(scheme: Str, case: Case) -> Model {
  copies = List.filled<Message?>(5, Message { number: case.start, news: 0 })
  Model { scheme, case, copies, taken_at: List.filled(5, 0) }
}

const limit = 40

test "all three schemes' runs agree with the model" (case: Case) {
  trials = trial.run_all(script.parse(case.text()), limit)
  for index, scheme in ["circle", "lollipop", "plain"] {
    var model = Model.start(scheme, case), waiting = List<Int>()
    for _ in 0..limit {
      model.tick()
      waiting.push(model.letters.size)
    }

    actual = trials[index]
    expect actual.spans.map(span => span.peak) == waiting.chunks(4).filter_map(part => part.max())
    expect actual.network.waiting() == model.letters.size
    for name, router in actual.network.routers {
      expect router.held().map(held => (Int(held.number), Int(held.news), held.is_flush))
        == model.copies[name].map(held => (held.number, held.news, held.is_flush))
    }

    last_fault = case.faults.map(fault => fault.0).max() else 1
    lull = waiting[last_fault - 1..].find(0)
    last_empty = (waiting.find_last_where(size => size == 0) else -1) + 1
    expect match lull {
      none => actual.verdict is :endless(_) | :out_of_time
      some(_) if limit - last_empty > case.life / 2 => actual.verdict == :overloaded(last_empty)
      some(later) => actual.verdict == :drained(last_fault + later)
    }
  }
}

type EarlyLimit = Int where 12 <= it <= 30

// Most cases have no storm, so this adds the makings of one.
fn Case.with_storm(self, tick: When, name: Name) -> Case {
  Case { ..self, faults: copy @faults.first_items(7) + [(tick, :three_copies(name))] }
}

test "a run that's called endless stays busy in the model, which took its circle's updates" (
  calm: Case,
  tick: When,
  name: Name,
  early_limit: EarlyLimit,
) {
  case = calm.with_storm(tick, name)
  for run in trial.run_all(script.parse(case.text()), early_limit) {
    :endless(storm) = run.verdict else continue
    var model = Model.start(run.network.rules.scheme.name, case)
    for _ in 0..early_limit { model.tick() }

    var earlier = Message { number: storm.circle[storm.circle.size - 1].update.number, news: 0 }
    for entry in storm.circle {
      later = Message { number: entry.update.number, news: 0 }
      expect model.is_newer(later, earlier)
      expect model.history.has((storm.router, entry.tick, later.number))
      earlier = later
    }

    for _ in 0..60 {
      model.tick()
      expect not model.letters.is_empty()
    }
  }
}

test "given time, a run on a circle either drains or is proven endless" (
  calm: Case,
  tick: When,
  name: Name,
) {
  trials = trial.run_all(script.parse(calm.with_storm(tick, name).text()), 300)
  expect trials[0].verdict is not :out_of_time and trials[1].verdict is not :out_of_time
}
