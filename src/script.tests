test "a script with every kind of line" {
  script = parse("""
    # A ring with a tail.
    network ring 3
    link 3 tail

    source 2 44  # halfway round
    lifetime 80
    at 9 reboot all
    at 5 flip tail 2 5
    at 9 send
    at 5 reboot 1
    """)
  expect script.topology.names == ["1", "2", "3", "tail"] and script.topology.links.size == 4
  expect script.source == 1 and script.number == 44 and script.lifetime == 80
  expect script.events == [
    Event { tick: 5, action: :flip(3, [2, 5]) },
    Event { tick: 5, action: :reboot(0) },
    Event { tick: 9, action: :reboot_all },
    Event { tick: 9, action: :send },
  ]
  expect script.last_tick() == 9
}

test "only the network is required" {
  script = parse("link a b")
  expect script.source == 0 and script.number == 0 and script.last_tick() == 0
  expect parse(each("", "# nothing\nlifetime 9")) fails :no_network
}

fn mistake_in(text: Str) -> Mistake? {
  _ = parse(text) catch e {
    return if e is :bad_line(_, _, mistake) { mistake } else { none }
  }

  none
}

test mistake_in {
  "flip a 2"                     => :unknown_word
  "network blob 3"               => :bad_network
  "network grid 3"               => :bad_network
  "network ring 0"               => :bad_size
  "network ring 4294967296"      => :bad_size
  "link a b\nnetwork ring 3"     => :late_network
  "link a"                       => :bad_link
  "link a all"                   => :bad_name
  "link a b!"                    => :bad_name
  "link a a"                     => :needless_link
  "link a b\nlink b a"           => :needless_link
  "link a b\nsource a"           => :bad_source
  "link a b\nsource a 64"        => :bad_source
  "link a b\nsource a -1"        => :bad_source
  "lifetime 3"                   => :bad_lifetime
  "at 0 send"                    => :bad_tick
  "at 99999999999999999999 send" => :bad_tick
  "link a b\nat 1 flip a"        => :bad_event
  "link a b\nat 1 flip a 6"      => :bad_bit
  "link a b\nat 1 reboot c"      => :unknown_router
  "at 1 reboot a\nlink a b"      => :unknown_router
}

expect parse("link a b\n\nat") fails :bad_line(3, "at", :bad_tick)
