// Which routers there are, and which pairs of them have a link between them. Visitors read
// "line" for a link, but in the code a line is a line of text, or the shape of that name.

pub const max_routers = 1000
const max_links = 5000
pub const max_name_size = 20

// `--watch` pads every row to these, so a long one would multiply its output.
pub type Name = Text where it.size <= max_name_size

// A router's position in its topology's names.
pub type RouterId = Size

// A link's position in its topology's links.
pub type LinkId = Size

pub data Link { a: RouterId, b: RouterId }

pub type Topology {
  pub readonly names: List<Name> = [],
  pub readonly links: List<Link> = [],
  router_ids: Map<Text, RouterId> = Map(),
  link_ids: Map<(RouterId, RouterId), LinkId> = Map(),  // with the lower id first
}
  // README.md's limits are spelled out, so that raising a constant by mistake breaks the proof.
  claim @names.size <= 1000 and @links.size <= 5000

pub type TooMany = routers | links

pub type Count = Int where 1 <= it <= max_routers

pub type Shape =
  | arpanet
  | line(Count)
  | ring(Count)
  | star(Count)
  | mesh(Count)
  | grid(Count, Count)

// The ARPANET of December 1970. By 1980 it had about five times as many routers.
const arpanet_links = """
  UCSB-SRI UCSB-UCLA SRI-UCLA SRI-STAN STAN-UCLA SRI-UTAH UCLA-RAND RAND-SDC SDC-UTAH UTAH-MIT
  RAND-BBN MIT-BBN MIT-LINC LINC-CASE CASE-CARN CARN-HARV HARV-BBN
  """

pub fn Topology.new() -> Topology { Topology {} }

// Except on the ARPANET, routers are named 1, 2, 3 and so on. A star's hub is 1, and a grid is
// numbered row by row.
pub fn Topology.of(shape: Shape) -> Topology {
  var topology = Topology()
  match shape {
    :arpanet => for pair in arpanet_links.words() {
      (a, some(b)) = pair.cut('-') else panic("each pair has a dash")
      _ = topology.link(a, b)
    }
    :line(count) => topology.add_numbered(count, n => [n - 1])
    :ring(count) => topology.add_numbered(count, n => if n == count { [n - 1, 1] } else { [n - 1] })
    :star(count) => topology.add_numbered(count, _ => [1])
    :mesh(count) => topology.add_numbered(count, n => List.filled_by(n - 1, i => i + 1))
    :grid(width, height) => for row in 0..height {
      for column in 0..width {
        n = row * width + column + 1
        _ = topology.add("{n}")
        if row > 0 { _ = topology.link("{n - width}", "{n}") }
        if column > 0 { _ = topology.link("{n - 1}", "{n}") }
      }
    }
  }

  topology
}

// Adds routers 1 to `count`, and links each after the first to the earlier ones that it's given.
fn Topology.add_numbered(edit self, count: Count, earlier_neighbors: fn(Int) -> List<Int>) {
  for n in 1..=count {
    _ = @add("{n}")
    if n == 1 { continue }
    for neighbor in earlier_neighbors(n) { _ = @link("{neighbor}", "{n}") }
  }
}

pub fn Topology.find(self, name: Str) -> RouterId? { @router_ids.get(name) }

pub fn Topology.find_link(self, a: RouterId, b: RouterId) -> LinkId? {
  @link_ids.get(pair_of(a, b))
}

fn pair_of(a: RouterId, b: RouterId) -> (RouterId, RouterId) { (min(a, b), max(a, b)) }

fn Topology.add(edit self, name: Str) -> RouterId {
  if @find(name) is some(id) { return id }
  if @names.size == max_routers { fail TooMany.routers }
  id = @names.size
  @router_ids[name] = id
  @names.push(name)
  id
}

// Adds a link, and any router that's new. Returns false, and changes nothing, if the two are the
// same router or are linked already.
pub fn Topology.link(edit self, one: Str, other: Str) -> Bool {
  if one == other { return false }
  a = @add(one)
  b = @add(other)
  if @find_link(a, b) is not none { return false }
  if @links.size == max_links { fail TooMany.links }
  @link_ids[pair_of(a, b)] = @links.size
  @links.push(Link { a, b })
  true
}
