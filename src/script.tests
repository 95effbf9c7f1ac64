pub fn parse(text: Str) -> Script fails ScriptError {
  var draft = Draft()
  draft.add_lines(lines.of_file(text))
  draft.finish()
}

test "a script with every kind of line" {
  script = parse("""
    # A ring with a tail.
    network ring 3
    link 3 tail

    source 2 44  # halfway round
    lifetime 80
    at 9 reboot all
    at 5 flip tail 2 5
    at 9 send
    at 5 reboot 1
    """)
  expect script.topology.names == ["1", "2", "3", "tail"] and script.topology.links.size == 4
  expect script.source == 1 and script.number == 44 and script.lifetime == 80
  expect script.events == [
    Event { tick: 5, action: :flip(3, [2, 5]) },
    Event { tick: 5, action: :reboot(0) },
    Event { tick: 9, action: :reboot_all },
    Event { tick: 9, action: :send },
  ]
  expect script.last_tick() == 9
}

test "a link's routers may be named in either order" {
  script = parse("network ring 3\nlink x 1\nat 1 cut 1 x\nat 1 cut x 1\nat 1 restore 3 2")
  expect script.events.map(event => event.action) == [:cut(3), :cut(3), :restore(1)]
}

test "only the network is required" {
  script = parse("link a b")
  expect script.source == 0 and script.number == 0 and script.last_tick() == 0
  expect parse(each("", "# nothing\nlifetime 9")) fails :no_network
}

fn mistake_in(text: Str) -> Mistake? {
  _ = parse(text) catch e {
    return if e is :bad_line(_, _, mistake) { mistake } else { none }
  }

  none
}

test mistake_in {
  "flip a 2"                         => :unknown_word
  "network blob 3"                   => :bad_network
  "network grid 3"                   => :bad_network
  "network ring 0"                   => :bad_size
  "network ring x"                   => :bad_size
  "network ring 4294967296"          => :too_many_routers
  "link a b\nnetwork ring 3"         => :late_network
  "link a"                           => :bad_link
  "link a all"                       => :bad_name
  "link a b!"                        => :bad_name
  "link a a"                         => :needless_link
  "link a b\nlink b a"               => :needless_link
  "link a b\nsource a"               => :bad_source
  "link a b\nsource a 64"            => :bad_source
  "link a b\nsource a -1"            => :bad_source
  "lifetime 3"                       => :bad_lifetime
  "at 0 send"                        => :bad_tick
  "at 9801 send"                     => :bad_tick
  "at 99999999999999999999 send"     => :bad_tick
  "link a b\nat 1 flip a"            => :bad_event
  "link a b\nat 1 flip a 6"          => :bad_bit
  "link a b\nat 1 reboot c"          => :unknown_router
  "at 1 reboot a\nlink a b"          => :unknown_router
  "link a b\nat 1 cut all"           => :bad_event
  "link a b\nat 1 restore a b a"     => :bad_event
  "link a b\nat 1 cut a c"           => :unknown_router
  "link a b\nat 1 restore c a"       => :unknown_router
  "link a b\nat 1 cut a a"           => :unknown_link
  "network line 3\nat 1 restore 1 3" => :unknown_link
  "link a b\nat 1 patch"             => :bad_event
  "link a b\nat 1 unpatch a b"       => :bad_event
  "link a b\nat 1 patch c"           => :unknown_router
  "link a b\nat 1 unpatch ALL"       => :unknown_router
}

expect parse("link a b\n\nat") fails :bad_line(3, "at", :bad_tick)

expect mistake_in("network ring -99999999999999999999") == :bad_size

test "a shape has too many routers, however large its size" {
  shape = each("line", "ring", "star", "mesh", "grid 1", "grid 4294967295")
  size = each("1001", "100000", "4294967295", "9223372036854775807", "99999999999999999999")
  expect mistake_in("network {shape} {size}") == :too_many_routers
}

// Each place where a script has a number, which N stands for.
table Place | line: Str                 | mistake: Mistake {
  line_size | "network line N"          | :bad_size
  ring_size | "network ring N"          | :bad_size
  star_size | "network star N"          | :bad_size
  mesh_size | "network mesh N"          | :bad_size
  width     | "network grid N 1"        | :bad_size
  height    | "network grid 1 N"        | :bad_size
  start     | "link a b\nsource a N"    | :bad_source
  lifetime  | "link a b\nlifetime N"    | :bad_lifetime
  tick      | "link a b\nat N send"     | :bad_tick
  bit       | "link a b\nat 1 flip a N" | :bad_bit
}

fn expect_same_with_commas(digits: Str) {
  for place in Place.all {
    (bare, grouped) =
      (place.line.replace("N", digits), place.line.replace("N", digits.with_commas()))
    expect mistake_in(grouped) == mistake_in(bare)
    if mistake_in(bare) is none { expect parse(grouped) == parse(bare) }
  }
}

test "a number means the same with its commas, wherever it is" (small: u16, large: u64) {
  expect_same_with_commas("{small}")
  expect_same_with_commas("{large}")
}

test "commas change nothing at a limit, or far beyond one" {
  for limit in [1000, 9800, 1 << 32] {
    for number in limit - 1..=limit + 1 { expect_same_with_commas("{number}") }
  }

  expect_same_with_commas("9".repeat(40))
}

test "commas anywhere else are refused" {
  digits = each("5", "25", "005", "0005", "0100", "1000", "9800", "01000", "1000000", "+1000")

  // Each bit puts a comma before one character, or at the end.
  for commas in 1..2 << digits.size {
    var word = ""
    for at in 0..=digits.size {
      if ((commas >> at) & 1) == 1 { word.add(",") }
      if at < digits.size { word.push(digits[at]) }
    }

    if digits[0] is '1'..='9' and word == digits.with_commas() { continue }
    for place in Place.all {
      expect mistake_in(place.line.replace("N", word)) == place.mistake
    }
  }
}

test "a router's name isn't a number, so it has no commas" {
  line = each("source 1,000 5", "at 1 reboot 1,000", "at 1 flip 1,000 0", "at 1 cut 1 1,000")
  expect mistake_in("network ring 1000\n{line}") == :unknown_router
  expect mistake_in("network ring 1000\nlink 5 1,000") == :bad_name
}

type NameSize = Int where 1 <= it <= 40

test "a link keeps names of up to 20 characters whole, and refuses longer ones" (
  first: NameSize,
  second: NameSize,
) {
  (a, b) = ("a".repeat(first), "7".repeat(second))
  if max(first, second) <= 20 {
    expect parse("link {a} {b}").topology.names == [a, b]
  } else {
    expect mistake_in("link {a} {b}")?.advice == "a router's name has at most 20 characters"
  }

  expect mistake_in("link {a}é {b}") == :bad_name and mistake_in("link {a} {b}!") == :bad_name
  expect mistake_in("link x y\nat 1 reboot {a}") == :unknown_router
}

test "a long name comes before a needless link, or too many routers" {
  long = "a".repeat(21)
  expect mistake_in("network ring 1000\nlink {each(long, "b")} {long}") == :long_name
}

fn expect_whole_or_refused(text: Str, routers: Int, links: Int) {
  if routers > 1000 {
    expect mistake_in(text) == :too_many_routers
  } else if links > 5000 {
    expect mistake_in(text) == :too_many_links
  } else {
    built = parse(text).topology
    expect built.names.size == routers and built.links.size == links
  }
}

test "a shape is built whole if it's within the limits, and is otherwise refused" {
  n = each(3, 25, 26, 100, 101, 143, 999, 1000, 1001)
  expect_whole_or_refused("network line {n}", n, n - 1)
  expect_whole_or_refused("network ring {n}", n, n)
  expect_whole_or_refused("network star {n}", n, n - 1)
  expect_whole_or_refused("network mesh {n}", n, n * (n - 1) / 2)
  for width in [1, 7, 40, 1000] {
    expect_whole_or_refused("network grid {width} {n}", width * n, 2 * width * n - width - n)
  }
}

test "the routers of network and link lines count together" {
  expect_whole_or_refused("network ring 998\nlink a b\nlink 1 a", 1000, 1000)
  expect parse("network ring 999\nlink a b\nlink c d") fails :bad_line(2, _, :too_many_routers)
  expect parse("network ring 1000\nlink 1 3\nlink a 1") fails :bad_line(3, _, :too_many_routers)
}

test "a shape's links and added ones count together, and one over both limits has too many routers" {
  full = "network mesh 100\n" + List.filled_by(50, i => "link 1 x{i}\n").join("")
  expect_whole_or_refused(full, 150, 5000)
  expect parse(full + each("link x1 x2", "link a b")) fails :bad_line(52, _, :too_many_links)
  expect parse(full + "link 1 2") fails :bad_line(52, _, :needless_link)

  chords = List.filled_by(4000, i => "link {i / 4 + 1} {(i / 4 + i % 4 + 2) % 1000 + 1}\n")
  fullest = "network ring 1000\n" + chords.join("")
  expect_whole_or_refused(fullest, 1000, 5000)
  expect parse(fullest + "link 1 extra") fails :bad_line(4002, _, :too_many_routers)
}

test "remedies count toward the limits, even if they do nothing" {
  remedy = each("cut a b", "restore a b", "patch a", "patch all", "unpatch a", "unpatch all")
  full = "link a b\n" + "at 9800 {remedy}\n".repeat(1000)
  expect parse(full).events.size == 1000
  expect mistake_in("{full}at 1 {remedy}") == :too_many_events
  expect mistake_in("link a b\nat 9801 {remedy}") == :bad_tick
}

test "the thousandth event is kept, and the next is refused" {
  full = "link a b\n" + "at 9800 send\n".repeat(1000)
  expect parse(full + "lifetime 4294967296").events.count(event => event.tick == 9800) == 1000
  expect parse(full + "# more\nat 1 send\nat 2 send") fails :bad_line(1003, _, :too_many_events)
}
