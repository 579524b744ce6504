// The objects that have links. A node is a number, and its links are a run in one long list, so no
// node has an allocation of its own.

// Node 0 is the target of every empty link. It has no bytes and no links, and never moves, so most
// loops over links need no special case for it.
pub const null: u32 = 0

// No object, link or entry has this number.
pub const no_index: u32 = 0xffff_ffff

// `link_starts` has one more item than there are nodes, which is where the last one's links end.
pub data Nodes { contents: List<u32>, link_starts: List<u32>, links: List<u32> }
  where contents.size > null

pub fn Nodes.new() -> Nodes { Nodes { contents: [0], link_starts: [0, 0], links: [] } }

// The number of nodes, including null.
pub fn Nodes.count(self) -> Size { @contents.size }

pub inline fn Nodes.links_of(self, node: Int) -> edit [u32] {
  @links[@link_starts[node]..@link_starts[node + 1]]
}

// The links of all the nodes from `start` up to `end`.
pub inline fn Nodes.links_in(self, start: Int, end: Int) -> edit [u32] {
  @links[@link_starts[start]..@link_starts[end]]
}

// Adds a node with the links that were pushed since the last one, and returns its number.
pub inline fn Nodes.finish(edit self, entry: u32) -> u32 {
  node = u32(@count())
  @contents.push(entry)
  @link_starts.push(u32(@links.size))
  node
}

// Drops all but the first `count` nodes.
pub fn Nodes.truncate(edit self, count: Size) {
  require null < count <= @count()

  @links.truncate(@link_starts[count])
  @link_starts.truncate(count + 1)
  @contents.truncate(count)
}

// Returns a copy of the first `count` nodes.
pub fn Nodes.first(self, count: Size) -> Nodes {
  require null < count <= @count()

  Nodes {
    contents: copy @contents[..count],
    link_starts: copy @link_starts[..count + 1],
    links: copy @links_in(0, count),
  }
}

// Moves out the nodes from `start` on, which then follow a null of their own. Their links don't
// change.
pub fn Nodes.split_off(edit self, start: Size) -> Nodes {
  require null < start <= @count()

  var rest = Nodes.new()
  rest.contents.extend(@contents[start..])
  rest.link_starts.append(@link_starts[start + 1..].map(at => at - @link_starts[start]))
  rest.links.extend(@links_in(start, @count()))
  @truncate(start)
  rest
}

pub fn Nodes.shrink_to_fit(edit self) {
  @links.shrink_to_fit()
  @link_starts.shrink_to_fit()
  @contents.shrink_to_fit()
}
