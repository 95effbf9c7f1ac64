// The simulated network: routers that follow the rules, the queues between them, and the faults
// and remedies that can befall them. Nothing in it is random.
part actions, lock, record, remedies, proofs/lock

import graph
import ./numbering { Bit, Number, Scheme }
import ./router { Role, Rules, Tick, Update }
import ./topology { LinkId, RouterId, Topology }

pub type Action =
  | send                       // the source has news
  | flip(RouterId, List<Bit>)  // a router's copy is damaged, and it floods the result
  | reboot(RouterId)
  | reboot_all
  | cut(LinkId)
  | restore(LinkId)
  | patch(RouterId)
  | patch_all
  | unpatch(RouterId)
  | unpatch_all

pub data Event { tick: Tick, action: Action }

// How a router came by a copy. One that it read is at `index` in the neighbor's own record.
// A storm keeps millions of these, so they're small. A record that outgrew a u32 would take 200 GB.
pub type Cause = held_at_start | issued | damaged | read_from(neighbor: u32, index: u32)

pub data Sent { update: Update, tick: Tick, cause: Cause }

// A router floods every copy that it takes, so `sent` is also the history of what it has held.
pub type Router {
  pub readonly sent: List<Sent>,
  has_copy: Bool = true,
  is_patched: Bool = false,  // so that it drops every update that it reads
  inputs: List<Size> = [],   // the channels that lead here
}

// One direction of a link. Every neighbor is sent the same updates, so a queue needs no copies of
// them: it's the sender's `sent`, from `next` on. A link that's cut has no queues, and so no
// `next`.
// Each tick goes through all of these twice, so they're small too.
data Channel { from: u16, to: u16, next: u32? }

fn Channel.is_cut(self) -> Bool { @next is none }

// Starts the queue afresh, with just the copy that its sender holds, if there is one.
fn Channel.bring_up(edit self, routers: [Router]) {
  sender = routers[@from]
  @next = u32(sender.sent.size - if sender.has_copy { 1 } else { 0 })
}

pub type Network {
  pub readonly rules: Rules,
  pub readonly routers: List<Router>,
  pub readonly now: Tick = 0,
  pub readonly missed_flips: List<(Tick, RouterId)> = [],  // where there was no copy to damage
  channels: List<Channel>,  // a link's two directions are side by side
  source: RouterId,
  news: Size = 0,
  pub readonly faced: ProofOnly<List<Event>> = proof_only([]),  // all that `apply` has done to it
}
  claim every id, each in @routers { each.is_lawful(@rules, @faced, id, @now) }
  claim every id, each in @routers { each.is_patched == is_left_patched(@faced, id) }
  claim every i, channel in @channels { channel.is_cut() == is_left_cut(@faced, i / 2) }
  claim every method {
    @rules == old @rules and @source == old @source and @extends(old self)
  }

pub fn Router.held(self) -> Update? {
  if @has_copy { @sent.last()?.update } else { none }
}

fn Router.flood(edit self, entry: Sent) {
  @sent.push(entry)
  @has_copy = true
}

fn opposite(channel: Size) -> Size {
  if channel % 2 == 0 { channel + 1 } else { channel - 1 }
}

fn channels_of(link: LinkId) -> [Size; 2] { [2 * link, 2 * link + 1] }

// A quiet network, in which every router holds the source's update with this number.
pub fn Network.new(rules: Rules, topology: Topology, source: RouterId, number: Number) -> Network {
  claim result.source == source and result.routers.size == topology.names.size
  claim every each in result.routers { each.held()?.number == number }

  first = Sent { update: Update { number, news: 0, issued_at: 0 }, tick: 0, cause: :held_at_start }
  var routers = List.filled(topology.names.size, Router { sent: [first] })
  var channels = List<Channel>()
  for link in topology.links {
    for (from, to) in [(link.a, link.b), (link.b, link.a)] {
      routers[to].inputs.push(channels.size)
      channels.push(Channel { from: u16(from), to: u16(to), next: 1 })
    }
  }

  Network { rules, routers, channels, source }
}

// Runs one tick: first the actions, in order, then the timers, and then each router reads an
// update.
pub fn Network.tick(edit self, actions: [Action]) {
  claim if actions.is_empty() { @keeps_locks_of(old self) }
  claim @heeds_remedies_since(old self)
  claim every i, channel in @channels {
    if is_left_cut(@faced, i / 2) { @unread_on(channel) == 0 }
  }

  claim @now == old @now + 1
  claim @faced == old @faced + actions.map(action => Event { tick: @now, action })

  @now += 1
  for action in actions {
    invariant @has_read_nothing_since(old self)

    @apply(action)
  }

  @run_timers()
  for id in 0..@routers.size {
    if @oldest_input(id) is some(channel) { @deliver(channel) }
  }
}

fn Network.apply(edit self, action: Action) {
  claim @faced == old @faced + [Event { tick: @now, action }]
  claim @shows_effect_of(action, old self)
  claim @has_read_nothing_since(old self)

  @faced = proof_only(@faced + [Event { tick: @now, action }])
  match action {
    :send => @announce_news()
    :flip(id, bits) => @damage(id, bits)
    :reboot(id) => @reboot(id)
    :reboot_all => for id in 0..@routers.size {
      invariant id > @source or @news == old @news

      @reboot(id)
    }
    :cut(link) => for channel in channels_of(link) { @channels[channel].next = none }
    :restore(link) => for channel in channels_of(link) {
      if @channels[channel].is_cut() { @channels[channel].bring_up(@routers) }
    }
    :patch(id) => @routers[id].is_patched = true
    :patch_all => for edit each in @routers { each.is_patched = true }
    :unpatch(id) => @routers[id].is_patched = false
    :unpatch_all => for edit each in @routers { each.is_patched = false }
  }
}

fn Network.announce_news(edit self) {
  @news += 1
  @issue()
}

fn Network.issue(edit self) {
  update = @rules.issue(@routers[@source].held(), @news, @now) else return
  @routers[@source].flood(Sent { update, tick: @now, cause: :issued })
}

fn Network.damage(edit self, id: RouterId, bits: [Bit]) {
  proved require has_flip(@faced, id, @now)
  claim @has_flipped(id, bits, old self) and @changes_only(id, old self)

  var update = @routers[id].held() else {
    @missed_flips.push((@now, id))
    return
  }

  spec intact = update
  for done, bit in bits {
    invariant update == Update { ..intact, number: flipped(intact.number, bits[..done]) }

    update.number = numbering.flip(update.number, bit)
  }

  @routers[id].flood(Sent { update, tick: @now, cause: :damaged })
}

// The router loses its copy, and all that's waiting on its links in either direction. As the links
// come back up, each neighbor repeats the copy that it holds. Those that are cut stay down.
fn Network.reboot(edit self, id: RouterId) {
  proved require @faced.last() is some(event) and event.tick == @now and reboots(event.action, id)
  claim @has_restarted(id, old self) and @changes_only(id, old self)
  claim id == @source or @news == old @news

  @routers[id].has_copy = false
  for input in @routers[id].inputs {
    if @channels[input].is_cut() { continue }
    @channels[input].bring_up(@routers)
    @channels[opposite(input)].bring_up(@routers)
  }

  if id == @source { @announce_news() }
}

fn Network.run_timers(edit self) {
  claim @keeps_locks_of(old self)
  claim @has_read_nothing_since(old self)

  for id in 0..@routers.size {
    if @routers[id].held() is some(update) and @rules.has_expired(update, @now) {
      @routers[id].has_copy = false
    }
  }

  if @rules.is_issue_due(@routers[@source].held(), @now) { @issue() }
}

// The channel whose next update was sent first, or on a tie, the one whose link was listed first.
// What's sent in one tick can't be read before the next.
fn Network.oldest_input(self, id: RouterId) -> Size? {
  var oldest: Size? = none, sent_at = @now
  for input in @routers[id].inputs {
    channel = @channels[input]
    next = channel.next else continue
    if @routers[channel.from].sent.get(next) is some(entry) and entry.tick < sent_at {
      oldest = input
      sent_at = entry.tick
    }
  }

  oldest
}

// Has a router read the next update on one of its channels.
fn Network.deliver(edit self, input: Size) {
  proved require not is_left_cut(@faced, input / 2)
  claim @keeps_locks_of(old self)
  claim @heeds_remedies_since(old self)

  // A patched router doesn't even answer what it reads.
  claim every id, each in old @routers {
    if is_left_patched(@faced, id) { identical(@routers[id], each) }
  }

  Channel { from, to, next: some(next) } = @channels[input] else panic("a cut link has no queue")
  arrival = @routers[from].sent[next].update
  @channels[input].next = next + 1

  role: Role = if to == @source { :source(@news) } else { :relay }
  if not @routers[to].is_patched
      and @rules.react(role, @routers[to].held(), arrival, @now) is some(update) {
    cause: Cause = if update == arrival { :read_from(from, next) } else { :issued }
    @routers[to].flood(Sent { update, tick: @now, cause })
  }

  prove @keeps_locks_of(old self) by { delivery_keeps_locks(old self, self, input) }
}

fn Network.queue_size(self, channel: Channel) -> Size {
  next = channel.next else return 0
  @routers[channel.from].sent.size - next
}

spec fn Network.unread_on(self, channel: Channel) -> Int {
  next = channel.next else return 0
  (@routers.get(channel.from)?.sent.size else 0) - next
}

// How many updates have been sent and not yet read, in the whole network.
pub spec fn Network.unread(self) -> Int { @channels.sum(channel => @unread_on(channel)) }

pub fn Network.waiting(self) -> Int {
  claim result == @unread() and result >= 0

  @channels.sum(channel => @queue_size(channel))
}

// How many routers have an update waiting for them.
pub fn Network.busy_routers(self) -> Int {
  @routers.count(each => each.inputs.any(input => @queue_size(@channels[input]) > 0))
}

pub fn Network.cut_links(self) -> Int { @channels.count(channel => channel.is_cut()) / 2 }
pub fn Network.patched_routers(self) -> Int { @routers.count(each => each.is_patched) }
pub fn Network.has_cut_or_patch(self) -> Bool { @cut_links() > 0 or @patched_routers() > 0 }

// How many routers hold the source's latest news.
pub fn Network.up_to_date(self) -> Int {
  @routers.count(
    each => each.held() is some(update) and update.news == @news and not update.is_flush
  )
}

// The router's record has this entry, in which it came by the update without reading it.
pub spec fn Network.is_beginning(self, id: Int, entry: Sent, update: Update) -> Bool {
  0 <= id < @routers.size
    and @routers[id].sent.has(entry)
    and entry.update == update
    and entry.cause is not :read_from(_, _)
}

// Follows a copy that a router read back the way that it came, to the router where it first became
// what it is, and that router's record of it. An equal copy that began elsewhere doesn't count.
pub fn Network.origin_of(self, arrival: Sent) -> (RouterId, Sent) {
  claim @is_beginning(result.0, result.1, arrival.update)

  :read_from(neighbor, position) = arrival.cause else panic("only a copy that was read is traced")
  var id: RouterId = neighbor, index: Size = position, origin: (RouterId, Sent)? = none
  loop {
    invariant if origin is some((at, found)) { @is_beginning(at, found, arrival.update) }

    entry = @routers[id].sent[index]
    if entry.cause is :read_from(sender, earlier) {
      (id, index) = (sender, earlier)
      continue
    }

    if entry.update == arrival.update { origin = (id, entry) }

    // A flip may only have undone an earlier one, so the trail goes on to the copy that it damaged.
    if entry.cause is not :damaged { return origin else panic("every update began somewhere") }
    index -= 1
  }
}
