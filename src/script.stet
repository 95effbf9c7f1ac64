// Reads a visitor's script: the network, and what happens to it when.
import ./lines { Line }
import ./network { Action, Event }
import ./numbering { Bit, Number }
import ./numerals { parse_between }
import ./router { Lifetime, Tick }
import ./topology { Count, LinkId, RouterId, Shape, TooMany, Topology }

const max_events = 1000
const max_event_tick = 9800

pub type Script {
  pub readonly topology: Topology,
  pub readonly source: RouterId = 0,
  pub readonly number: Number = 0,  // of the update that every router holds at the start
  pub readonly lifetime: Lifetime = 160,
  pub readonly events: List<Event> = [],
}
  // A run takes the events in order from tick 1, so one that was out of place would never happen.
  claim every event in @events { event.tick >= 1 }
  claim every later in 0..@events.size {
    every earlier in 0..later { @events[earlier].tick <= @events[later].tick }
  }

  // README.md's limits are spelled out, so that raising a constant by mistake breaks the proof.
  claim @events.size <= 1000 and every event in @events { event.tick <= 9800 }

pub table Mistake  | advice: Str {
  unknown_word     | "a line begins with network, link, source, lifetime or at"
  bad_network      | "a network is arpanet, line N, ring N, star N, mesh N or grid WIDTH HEIGHT"
  bad_size         | "a size is a number from 1 to 1,000"
  too_many_routers | "a network has at most 1,000 routers"
  too_many_links   | "a network has at most 5,000 lines"
  late_network     | "a script has one network line at most, before any link"
  bad_link         | "write link ROUTER ROUTER"
  bad_name         | "a router's name has only A to Z, digits, - and _, and isn't the word all"
  long_name        | "a router's name has at most 20 characters"
  needless_link    | "a link joins two different routers that aren't linked yet"
  bad_source       | "write source ROUTER NUMBER, with a number from 0 to 63"
  bad_lifetime     | "a lifetime is a number of ticks from 4 to 4,294,967,296"
  bad_tick         | "a tick is a number from 1 to 9,800"
  too_many_events  | "a script has at most 1,000 events"
  bad_event        | "after at TICK comes send, flip ROUTER BIT..., reboot ROUTER, reboot all, cut ROUTER ROUTER, restore ROUTER ROUTER, patch ROUTER, patch all, unpatch ROUTER or unpatch all"
  bad_bit          | "the bits are numbered from 0 to 5, and are worth 1, 2, 4, 8, 16 and 32"
  unknown_router   | "no network or link line above this one has that router"
  unknown_link     | "no network or link line above this one joins those routers"
}

pub type ScriptError =
  | bad_line(line_number: Int, line: Text, mistake: Mistake)
  | long_line(line_number: Int)
  | no_network

// A script that's still being read, so that a line can be refused before the rest has arrived.
pub type Draft { script: Script, written: List<Event> = [], line_count: Int = 0 }
  claim @written.size <= max_events
  claim every event in @written { 1 <= event.tick <= max_event_tick }

pub fn Draft.new() -> Draft { Draft { script: Script { topology: Topology() } } }

pub fn Draft.add_lines(edit self, added: [Line]) fails ScriptError {
  // No line or event is dropped to make the script fit.
  claim if added.has(:too_long) { fails }
  claim if succeeds {
    @written.size
      == old @written.size + added.count(line => line is :whole(text) and is_event(words_of(text)))
  }

  for line in added {
    @line_count += 1
    :whole(text) = line else fail ScriptError.long_line(@line_count)
    @script.add_statement(words_of(text), edit @written) catch e {
      fail ScriptError.bad_line(@line_count, text, match e {
        Mistake(mistake) => mistake
        TooMany(:routers) => :too_many_routers
        TooMany(:links) => :too_many_links
      })
    }
  }
}

pub fn Draft.finish(take self) -> Script fails ScriptError {
  claim if succeeds { is_permutation(result.events, old @written) }

  if @script.topology.names.is_empty() { fail ScriptError.no_network }
  @script.schedule(@written)
  @script
}

fn words_of(line: Str) -> List<Str> {
  (statement, _) = line.cut('#')
  statement.words().list()
}

spec fn is_event(words: [Str]) -> Bool { words.first() == "at" }

fn Script.schedule(edit self, written: [Event]) {
  proved require written.size <= max_events
  proved require every event in written { 1 <= event.tick <= max_event_tick }

  claim is_permutation(@events, written)

  // Within a tick, they stay in the order written.
  claim keeps_ties(@events, written, (a, b) => a.tick < b.tick)

  @events = written.sorted_by(event => event.tick)
}

pub fn Script.last_tick(self) -> Tick {
  claim every event in @events { event.tick <= result }
  claim result == 0 or any event in @events { event.tick == result }

  @events.last()?.tick else 0
}

fn Script.add_statement(edit self, words: [Str], edit written: List<Event>) {
  match words {
    [] => {}
    ["network", ..] => {
      if not @topology.names.is_empty() { fail Mistake.late_network }
      @topology = Topology.of(parse_shape(words[1..]))
    }
    ["link", a, b] => {
      if not is_name(a) or not is_name(b) { fail Mistake.bad_name }
      if max(a.size, b.size) > topology.max_name_size { fail Mistake.long_name }
      if not @topology.link(a, b) { fail Mistake.needless_link }
    }
    ["link", ..] => fail Mistake.bad_link
    ["source", name, number] => {
      @source = @find_router(name)
      @number = parse_between(number, 0, 63) else fail Mistake.bad_source
    }
    ["source", ..] => fail Mistake.bad_source
    ["lifetime", ticks] =>
      @lifetime = parse_between(ticks, 4, 1 << 32) else fail Mistake.bad_lifetime
    ["lifetime", ..] => fail Mistake.bad_lifetime
    ["at", when, ..] => {
      tick = parse_between(when, 1, max_event_tick) else fail Mistake.bad_tick
      action = @parse_action(words[2..])
      if written.size == max_events { fail Mistake.too_many_events }
      written.push(Event { tick, action })
    }
    ["at"] => fail Mistake.bad_tick
    else => fail Mistake.unknown_word
  }
}

fn Script.parse_action(self, words: [Str]) -> Action {
  match words {
    ["send"] => :send
    ["reboot", "all"] => :reboot_all
    ["reboot", name] => :reboot(@find_router(name))
    ["flip", name, _, ..] => :flip(@find_router(name), words[2..].map(word => parse_bit(word)))
    ["cut", a, b] => :cut(@find_link(a, b))
    ["restore", a, b] => :restore(@find_link(a, b))
    ["patch", "all"] => :patch_all
    ["patch", name] => :patch(@find_router(name))
    ["unpatch", "all"] => :unpatch_all
    ["unpatch", name] => :unpatch(@find_router(name))
    else => fail Mistake.bad_event
  }
}

fn Script.find_router(self, name: Str) -> RouterId {
  @topology.find(name) else fail Mistake.unknown_router
}

fn Script.find_link(self, a: Str, b: Str) -> LinkId {
  @topology.find_link(@find_router(a), @find_router(b)) else fail Mistake.unknown_link
}

fn parse_shape(words: [Str]) -> Shape {
  match words {
    ["arpanet"] => :arpanet
    ["line", count] => :line(parse_size(count))
    ["ring", count] => :ring(parse_size(count))
    ["star", count] => :star(parse_size(count))
    ["mesh", count] => :mesh(parse_size(count))
    ["grid", width, height] => :grid(parse_size(width), parse_size(height))
    else => fail Mistake.bad_network
  }
}

fn parse_size(word: Str) -> Count {
  size = numerals.parse(word) catch e {
    if e is :too_large and not word.starts_with("-") { fail Mistake.too_many_routers }
    fail Mistake.bad_size
  }

  if size > topology.max_routers { fail Mistake.too_many_routers }
  Count.of(size) else fail Mistake.bad_size
}

fn parse_bit(word: Str) -> Bit { parse_between(word, 0, 5) else fail Mistake.bad_bit }

fn is_name(word: Str) -> Bool {
  word != "all" and word.bytes.all(c => c.is_letter() or c.is_digit() or c is '-' | '_')
}
