import ./topology { Shape }

// The source is the first router.
fn network_of(scheme: Scheme, shape: Shape, number: Number) -> Network {
  Network(Rules { scheme, lifetime: 200 }, Topology.of(shape), 0, number)
}

fn Network.idle(edit self, ticks: Int) {
  for _ in 0..ticks { @tick([]) }
}

fn Network.numbers(self) -> List<Int> { @routers.filter_map(each => each.held()?.number) }

// Drops two bits from 44 and gets them back, so that the router floods 40, 8, 40 and 44.
fn faults_of_1980(id: RouterId) -> List<Action> {
  [:flip(id, [2]), :flip(id, [5]), :flip(id, [5]), :flip(id, [2])]
}

test "news moves one link in each tick" {
  var network = network_of(each(Scheme.all), :line(3), 7)
  network.tick([:send])
  expect network.numbers() == [8, 7, 7] and network.waiting() == 1
  network.tick([])
  expect network.numbers() == [8, 8, 7] and network.waiting() == 2
  network.tick([])
  expect network.numbers() == [8, 8, 8] and network.waiting() == 1
  network.tick([])
  expect network.waiting() == 0 and network.up_to_date() == 3
}

test "the faults of 1980 swamp both circles, and not plain numbers" {
  scheme = each(Scheme.all)
  var network = network_of(scheme, :arpanet, 44)
  network.tick(faults_of_1980(3))
  network.idle(90)
  expect if scheme is :plain { network.waiting() == 0 } else { network.waiting() > 100 }

  network.tick([:reboot_all])
  network.idle(30)
  expect network.waiting() == 0 and network.up_to_date() == 13
}

test "a rebooted relay gets its copy back from its neighbors" {
  var network = network_of(each(Scheme.all), :ring(4), 7)
  network.tick([:reboot(2), :flip(2, [0])])
  expect network.numbers() == [7, 7, 7, 7] and network.missed_flips == [(1, 2)]
}

test "a rebooted source's news is lost only on the circle" {
  scheme = each(Scheme.all)
  var network = network_of(scheme, :ring(5), 20)
  network.tick([:reboot(0)])
  network.idle(20)
  expect network.up_to_date() == if scheme is :circle { 0 } else { 5 }
}

test "aging clears out a number that the source has fallen behind" {
  var network = network_of(:plain, :line(3), 40)
  network.tick([:flip(0, [5]), :send])
  network.idle(198)
  expect network.numbers() == [10, 40, 40]
  network.idle(10)
  expect network.numbers() == [11, 11, 11] and network.up_to_date() == 3
}

test "a number that's damaged to the top is flushed, and counting starts again" {
  var network = network_of(:plain, :line(3), 31)
  network.tick([:flip(2, [5])])
  network.idle(20)
  expect network.numbers() == [63, 63, 63] and network.up_to_date() == 0
  network.idle(40)
  expect network.numbers() == [0, 0, 0] and network.up_to_date() == 3
}

test "three copies lock a link, if they lie on a circle" {
  scheme = each(Scheme.all)
  var network = network_of(scheme, :line(2), 44)
  network.tick([:flip(0, [2, 5]), :flip(0, [5]), :flip(0, [2])])
  for _ in 0..50 {
    expect network.locks()
      == if scheme is :plain { [] } else { [Lock { channels: [0, 1], routers: [0, 1], laps: 1 }] }
    network.tick([])
  }
}

test "the three numbers of 1980 in the wrong order lock nothing, and drain" {
  var network = network_of(:circle, :line(2), 44)
  network.tick([:flip(0, [2]), :flip(0, [5])])
  while network.waiting() > 0 {
    expect network.locks().is_empty()
    network.tick([])
  }
}

test "a long queue of good updates isn't a lock, if it spans less than half a lap" {
  var network = network_of(:circle, :line(3), 50)
  network.tick(List.filled<Action>(32, :send))
  while network.waiting() > 0 {
    expect network.locks().is_empty()
    network.tick([])
  }
}

test "a queue of more than half a lap is a lock, since its first update's echo beats its last" {
  var network = network_of(:circle, :line(3), 50)
  network.tick(List.filled<Action>(each(34, 200), :send))
  network.idle(5)
  expect not network.locks().is_empty()
  network.idle(1000)
  expect network.waiting() > 0
}

test "a cut loses what's waiting both ways, and not even a reboot queues more" {
  var network = network_of(each(Scheme.all), :line(2), 7)
  network.tick([:send, :flip(1, [4])])
  expect network.waiting() == 2
  network.tick([:cut(0), :send])
  expect network.numbers() == [9, 23] and network.waiting() == 0
  network.tick([each(Action.reboot(1), Action.reboot_all)])
  network.idle(2)
  expect network.routers[1].held() is none and network.waiting() == 0
}

test "a restored link repeats just the copies that are held, and they can be read at once" {
  var network = network_of(each(Scheme.all), :line(2), 7)
  network.tick([:cut(0), :send, :send, :send, :reboot(1)])
  network.tick([:restore(0)])
  expect network.numbers() == [10, 10] and network.waiting() == 1
}

test "restoring a link that works does nothing" {
  var network = network_of(each(Scheme.all), :line(2), 7)
  network.tick([:send, :send, :send, :restore(0)])
  expect network.waiting() == 3
}

test "a patched router drops one update a tick, and takes those that are left once it's unpatched" {
  var network = network_of(each(Scheme.all), :line(2), 7)
  network.tick([:patch(1), :send, :send, :send])
  network.tick([])
  expect network.numbers() == [10, 7] and network.waiting() == 2
  network.tick([each(Action.unpatch(1), Action.unpatch_all)])
  expect network.numbers() == [10, 9]
}

test "a patch outlasts a reboot, and nothing is repeated when it's taken off" {
  var network = network_of(each(Scheme.all), :line(2), 7)
  network.tick([:patch_all, each(Action.reboot(1), Action.reboot_all)])
  network.idle(2)
  network.tick([:unpatch(1)])
  expect network.routers[1].held() is none and network.waiting() == 0
}

test "a patched source doesn't answer a higher number, but still refreshes its own" {
  var network = network_of(:plain, :line(2), 7)
  network.tick([:patch_all, :flip(1, [4])])
  expect network.waiting() == 1
  network.idle(98)
  expect network.numbers() == [7, 23]
  network.idle(100)
  expect network.numbers() == [8, 23]
  network.tick([])
  expect network.numbers() == [9]
}
