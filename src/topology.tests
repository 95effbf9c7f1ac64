fn links_of(shape: Shape) -> Text {
  topology = Topology.of(shape)
  topology.links.map(link => "{topology.names[link.a]}-{topology.names[link.b]}").join(" ")
}

test links_of {
  :line(3)    => "1-2 2-3"
  :ring(4)    => "1-2 2-3 3-4 1-4"
  :ring(2)    => "1-2"
  :ring(1)    => ""
  :star(4)    => "1-2 1-3 1-4"
  :mesh(4)    => "1-2 1-3 2-3 1-4 2-4 3-4"
  :grid(3, 2) => "1-2 2-3 1-4 2-5 4-5 3-6 5-6"
}

test "the ARPANET has 13 routers and 17 links" {
  topology = Topology.of(:arpanet)
  expect topology.names.size == 13 and topology.links.size == 17
  expect topology.find("UTAH") is some(id) and topology.names[id] == "UTAH"
  expect topology.find("utah") is none
}

test "a link can't be doubled, or lead back to its own router" {
  var topology = Topology()
  expect topology.link("a", "b")
  expect not topology.link("b", "a") and not topology.link("c", "c")
  expect topology.names == ["a", "b"] and topology.links.size == 1
}
