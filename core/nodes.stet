// The objects that have links. A node is a number, and its links are a run in one long list, so no
// node has an allocation of its own.

import ./footprint
import ./pool { Pool }
import ./store { Entry }

// Node 0 is the target of every empty link. It has no bytes and no links, and never moves, so most
// loops over links need no special case for it.
pub const null: u32 = 0

// No object, link or entry has this number.
pub const no_index: u32 = 0xffff_ffff

// These convert between a leaf's position in the list of leaves and its number as an object.
pub fn leaf_at(position: u32) -> u32 { ~position }
pub fn position_of(leaf: u32) -> u32 { ~leaf }

// `entry_ids` has the number of each node's entry in its pool, which is where its contents are.
// `link_starts` has one more item than there are nodes, which is where the last one's links end.
// `most_words` is the most that the lists have held since they last gave memory back.
pub data Nodes {
  entry_ids: List<u32>,
  link_starts: List<u32>,
  links: List<u32>,
  most_words: Size = 0,
} where entry_ids.size > null

// The nodes' runs of links follow each other, and fill the list.
pub spec fn Nodes.has_runs(self) -> Bool {
  @link_starts.size == @entry_ids.size + 1
    and @link_starts[null] == 0
    and @link_starts[@entry_ids.size] == @links.size
    and every later in 0..@link_starts.size {
      every node in 0..later { @link_starts[node] <= @link_starts[later] }
    }
}

// Each node has an entry of the pool, and a run of as many links as that says.
pub spec fn Nodes.is_laid_out(self, pool: Pool) -> Bool {
  @has_runs() and @entry_ids[null] == 0 and every node in 0..@entry_ids.size {
    @entry_ids[node] < pool.count()
      and @link_starts[node + 1]
        == @link_starts[node] + pool.store.entries[@entry_ids[node]].link_count
      and (node == null or @link_starts[node] < @link_starts[node + 1])
  }
}

// This is `links_of` for claims, which have to have a value for any lists at all.
pub spec fn Nodes.targets(self, node: Int) -> [u32] {
  if not 0 <= node < @link_starts.size - 1 { return [] }
  (start, end) = (@link_starts[node], @link_starts[node + 1])
  if start <= end <= @links.size { @links[start..end] } else { [] }
}

// The node before `end` whose run has that position.
pub spec fn Nodes.owner(self, position: Int, end: Int) -> Int {
  decreases end
  claim if @has_runs() and 0 <= end <= @entry_ids.size and 0 <= position < @link_starts[end] {
    0 <= result < end
      and @link_starts[result] <= position < @link_starts[result + 1]
      and @targets(result)[position - @link_starts[result]] == @links[position]
  }

  if end <= 0 or (@link_starts.get(end - 1) else 0) <= position {
    end - 1
  } else {
    @owner(position, end - 1)
  }
}

pub fn Nodes.new() -> Nodes { Nodes { entry_ids: [0], link_starts: [0, 0], links: [] } }

// The number of nodes, including null.
pub fn Nodes.count(self) -> Size { @entry_ids.size }

pub fn Nodes.memory_in_use(self) -> Int {
  footprint.word * (@entry_ids.size + @link_starts.size + @links.size)
}

pub inline fn Nodes.links_of(self, node: Int) -> edit [u32] {
  @links[@link_starts[node]..@link_starts[node + 1]]
}

// The links of all the nodes from `start` up to `end`.
pub inline fn Nodes.links_in(self, start: Int, end: Int) -> edit [u32] {
  @links[@link_starts[start]..@link_starts[end]]
}

// Adds a node with the links that were pushed since the last one, and returns its number.
pub inline fn Nodes.finish(edit self, entry: u32) -> u32 {
  node = u32(@count())
  @entry_ids.push(entry)
  @link_starts.push(u32(@links.size))
  node
}

// Drops all but the first `count` nodes. Giving their memory back means moving the rest, so that
// waits until a quarter of it is spare, besides the words that the caller is about to fill.
pub fn Nodes.truncate(edit self, count: Size, room_wanted: Size = 0) {
  require null < count <= @count()
  claim @entry_ids == (old @entry_ids)[..count]
    and @link_starts == (old @link_starts).first_items(count + 1)
  claim @links == (old @links).first_items((old @link_starts)[count])

  @most_words = max(@most_words, @size_in_words())
  @links.truncate(@link_starts[count])
  @link_starts.truncate(count + 1)
  @entry_ids.truncate(count)
  if 4 * (@size_in_words() + room_wanted) < 3 * @most_words { @give_room_back() }
}

pub fn Nodes.give_room_back(edit self) {
  @links.shrink_to_fit()
  @link_starts.shrink_to_fit()
  @entry_ids.shrink_to_fit()
  @most_words = 0
}

// Replaces the nodes from `start` on. The entries say how many of the links each new node has.
pub fn Nodes.replace_from(
  edit self,
  start: Size,
  entry_ids: [u32],
  links: [u32],
  entries: [Entry],
) {
  require null < start <= @count()
  proved require @has_runs()
  claim @entry_ids == (old @entry_ids)[..start] + entry_ids
  claim @links == (old @links)[..(old @link_starts)[start]] + links
  claim @link_starts.size == @entry_ids.size + 1
    and (old @link_starts)[..start + 1].is_prefix_of(@link_starts)
  claim every node in start..@entry_ids.size {
    entries.get(@entry_ids[node]) is some(entry)
      and @link_starts[node + 1] == @link_starts[node] + entry.link_count
  }

  @truncate(start, room_wanted: 2 * entry_ids.size + links.size)
  var end = u32(@links.size)
  @entry_ids.extend(entry_ids)
  @links.extend(links)
  @link_starts.grow_by(entry_ids.size, 0)
  edit ends = @link_starts[start + 1..][..entry_ids.size]
  for node, entry in entry_ids {
    invariant end == if node == 0 { (old @link_starts)[start] } else { ends[node - 1] }

    end += entries[entry].link_count
    ends[node] = end
  }
}

fn Nodes.size_in_words(self) -> Size { 2 * @count() + @links.size }
