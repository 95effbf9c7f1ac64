// The scripts that generated tests run. A Case gives its text to the program, and its meaning to
// the model.
import random

type Count = Int where 1 <= it <= 8
type Name = Int where 1 <= it <= 10
type Start = Int where 0 <= it <= 63
type Life = Int where 4 <= it <= 240
type BitNumber = Int where 0 <= it <= 5
type Bits = List<BitNumber> where 1 <= it.size <= 3
type Offset = Int where 1 <= it <= 12
type SpareTicks = Int where 0 <= it <= 100
type Events = List<(When, Action)> where it.size <= 18
type Links = List<(Name, Name)> where it.size <= 10

// Chooses one of a case's routers, however many it has.
pub type Pick = Int where 0 <= it <= 9

// Chooses one of its links, and whether to name that link's routers the other way round.
pub type LinkPick = Int where 0 <= it <= 35

// Events come in clusters, so that they meet each other, and the default lifetime's timers.
pub table Era   | first_tick: Int {
  opening       | 0
  soon_after    | 12
  first_refresh | 74
  first_expiry  | 154
  late          | 294
}

pub data When { era: Era, offset: Offset }

pub fn When.tick(self) -> Int { @era.first_tick + @offset }

// A patch with no pick is for all.
pub type Remedy = cut(LinkPick) | restore(LinkPick) | patch(Pick?) | unpatch(Pick?)
pub type Action = send | flip(Pick, Bits) | reboot(Pick) | reboot_all | remedy(Remedy)

pub data Case {
  is_ring: Bool,  // or else a line
  count: Count,
  extra_links: Links,  // which may add routers, and needn't connect them to the rest
  source_line: (Pick, Start)?,
  lifetime_line: Life?,
  drawn_events: Events,      // in no order
  spare_ticks: SpareTicks?,  // after the last event, if the limit isn't the default
}

fn Case.added_links(self) -> List<(Int, Int)> {
  var links = List<(Int, Int)>()
  for (a, b) in @extra_links {
    known = @shape_links() + links
    if a != b and not known.has((a, b)) and not known.has((b, a)) { links.push((a, b)) }
  }

  links
}

fn Case.shape_links(self) -> List<(Int, Int)> {
  var links = List.filled_by<(Int, Int)>(@count - 1, i => (i + 1, i + 2))
  if @is_ring and @count > 2 { links.push((1, @count)) }
  links
}

// In the order in which the script first names them.
pub fn Case.names(self) -> List<Int> {
  var names = List.filled_by<Int>(@count, i => i + 1)
  for (a, b) in @added_links() {
    names.push_unique(a)
    names.push_unique(b)
  }

  names
}

// Each link's routers, by their positions in `names`.
pub fn Case.links(self) -> List<(Int, Int)> {
  (@shape_links() + @added_links()).map(((a, b)) => (@position_of(a), @position_of(b)))
}

fn Case.position_of(self, name: Int) -> Int { @names().find(name) else panic("it's in a link") }

pub fn Case.router(self, pick: Pick) -> Int { pick % @names().size }
pub fn Case.link(self, pick: LinkPick) -> Int { pick / 2 % @links().size }
pub fn Case.source(self) -> Int { @router(@source_line?.0 else 0) }
pub fn Case.start(self) -> Int { @source_line?.1 else 0 }
pub fn Case.life(self) -> Int { @lifetime_line else 160 }
pub fn Case.last_event_tick(self) -> Int { @events().map(event => event.0.tick()).max() else 0 }

// The events that a script can name. A network with no links has none to cut or restore.
pub fn Case.events(self) -> List<(When, Action)> {
  if not @links().is_empty() { return @drawn_events }
  @drawn_events.filter(((_, action)) => action is not :remedy(:cut(_) | :restore(_)))
}

pub fn Case.limit(self) -> Int {
  spare = @spare_ticks else return (@last_event_tick() + 299) / 100 * 100
  max(@last_event_tick() + spare, 1)
}

fn Case.name(self, pick: Pick) -> Int { @names()[@router(pick)] }

fn Case.name_or_all(self, pick: Pick?) -> Text {
  if pick is some(one) { "{@name(one)}" } else { "all" }
}

fn Case.ends(self, pick: LinkPick) -> Text {
  (a, b) = @links()[@link(pick)]
  if pick % 2 == 0 { "{@name(a)} {@name(b)}" } else { "{@name(b)} {@name(a)}" }
}

pub fn Case.text(self) -> Text {
  var lines: List<Text> = ["network {if @is_ring { "ring" } else { "line" }} {@count}"]
  for (a, b) in @added_links() { lines.push("link {a} {b}") }
  if @source_line is some((pick, start)) { lines.push("source {@name(pick)} {start}") }
  if @lifetime_line is some(life) { lines.push("lifetime {life}") }
  for (when, action) in @events() {
    words: Text = match action {
      :send => "send"
      :flip(pick, bits) => "flip {@name(pick)} {bits.map(bit => "{bit}").join(" ")}"
      :reboot(pick) => "reboot {@name(pick)}"
      :reboot_all => "reboot all"
      :remedy(:cut(pick)) => "cut {@ends(pick)}"
      :remedy(:restore(pick)) => "restore {@ends(pick)}"
      :remedy(:patch(pick)) => "patch {@name_or_all(pick)}"
      :remedy(:unpatch(pick)) => "unpatch {@name_or_all(pick)}"
    }

    lines.push("at {when.tick()} {words}")
  }

  lines.join("\n")
}

// Few cases have a storm by chance, so this adds the makings of one. Flipping the bits worth 16,
// 32, 16 and 32 visits three more points that are spread round the circle.
pub fn Case.with_storm(self, when: When, pick: Pick) -> Case {
  var drawn_events = copy @drawn_events.first_items(8)
  for bit in [4, 5, 4, 5] { drawn_events.push((when, :flip(pick, [bit]))) }
  Case { ..self, drawn_events }
}

// Generated values lean toward the small and the quiet. These are spread evenly, and every other
// one has the makings of a storm.
pub fn spread(count: Size) -> List<Case> {
  var rng = random.new(1980)
  List.filled_by(count, index => {
    case = Case {
      is_ring: rng.below(2) == 0,
      count: 1 + rng.below(8),
      extra_links: List.filled_by(
        rng.below(2) * rng.below(11),
        _ => (1 + rng.below(10), 1 + rng.below(10)),
      ),
      source_line: if rng.below(8) == 0 { none } else { (rng.below(10), rng.below(64)) },
      lifetime_line: if rng.below(2) == 0 { none } else { 4 + rng.below(1 + rng.below(237)) },
      drawn_events: List.filled_by(
        rng.below(13),
        _ => (draw_when(edit rng), draw_fault_or_send(edit rng)),
      ),
      spare_ticks: if rng.below(4) == 0 { none } else { rng.below(1 + rng.below(101)) },
    }

    if index % 2 == 0 { case } else { case.with_storm(draw_when(edit rng), rng.below(10)) }
  })
}

// Rings with a few early flips of the high bits. Some set off a chase, which locks no single line.
pub fn rings(count: Size) -> List<Case> {
  var rng = random.new(1980)
  List.filled_by(count, _ => Case {
    is_ring: true,
    count: 5 + rng.below(4),
    extra_links: List.filled_by(rng.below(2), _ => (1 + rng.below(10), 1 + rng.below(10))),
    source_line: (rng.below(10), rng.below(64)),
    lifetime_line: none,
    drawn_events: List.filled_by<(When, Action)>(
      3 + rng.below(4),
      _ => (
        When { era: :opening, offset: 1 + rng.below(4) },
        :flip(rng.below(10), List.filled_by(1 + rng.below(3), _ => 3 + rng.below(3))),
      ),
    ),
    spare_ticks: rng.below(50),
  })
}

// A remedy in a random place nearly always breaks a chase. So these rings have a bypass through one
// more router, and it's only the bypass that's cut or patched.
pub fn bypassed_rings(count: Size) -> List<Case> {
  var rng = random.new(1980)
  rings(count).map(ring => {
    remedy: Remedy = if rng.below(2) == 0 { :cut(2 * ring.count) } else { :patch(ring.count) }
    var drawn_events = copy ring.drawn_events[..]
    drawn_events.push((When { era: :opening, offset: 1 + rng.below(4) }, :remedy(remedy)))
    Case { ..ring, extra_links: [(1, 9), (9, 2 + rng.below(4))], drawn_events }
  })
}

// Writes one to three remedies in among each case's events, and as often as not their opposites.
pub fn with_remedies(cases: [Case]) -> List<Case> {
  var rng = random.new(1980)
  cases.map(case => {
    var drawn_events = copy case.drawn_events[..]
    for _ in 0..1 + rng.below(3) {
      (remedy, opposite) = draw_remedy(edit rng)
      times = [draw_when(edit rng), draw_when(edit rng)].sorted_by(when => when.tick())
      drawn_events.insert(rng.below(drawn_events.size + 1), (times[0], :remedy(remedy)))
      if rng.below(2) == 0 {
        drawn_events.insert(rng.below(drawn_events.size + 1), (times[1], :remedy(opposite)))
      }
    }

    Case { ..case, drawn_events }
  })
}

fn draw_remedy(edit rng: random.Rng) -> (Remedy, Remedy) {
  (link, router) = (rng.below(36), rng.below(10))
  match rng.below(12) {
    0 => (:patch(none), :unpatch(none))
    1 => (:patch(none), :unpatch(router))
    2 => (:patch(router), :unpatch(none))
    3..=5 => (:patch(router), :unpatch(router))
    else => (:cut(link), :restore(link))
  }
}

fn draw_when(edit rng: random.Rng) -> When {
  When { era: Era.all[rng.below(1 + rng.below(5))], offset: 1 + rng.below(1 + rng.below(12)) }
}

fn draw_fault_or_send(edit rng: random.Rng) -> Action {
  match rng.below(12) {
    0 => :reboot_all
    1..=3 => :reboot(rng.below(10))
    4..=5 => :send
    else => :flip(rng.below(10), List.filled_by(1 + rng.below(3), _ => rng.below(6)))
  }
}
