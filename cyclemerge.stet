// A heap of linked objects, whose collector merges the immutable ones that no sequence of reads can
// tell apart, even when they form loops.

pub module

import ./core/arena { Arena, State, has_room, null }

// What may happen to the objects of a type.
pub type Kind =
  | value     // Immutable, and merged with any that read the same.
  | identity  // Immutable, but never merged, so comparing two Refs stays meaningful.
  | mutable   // Can be written at any time, and is never merged.

table finished_state(kind: Kind) -> State {
  :value    => :shareable
  :identity => :read_only
  :mutable  => :writable
}

// A type of object, from `define`. Use it only with the heap that it came from.
pub type Type { index: u32 }

Type is Equal

// Refers to an object. Use it only with the heap that it came from.
pub type Ref { index: u32 }

Ref is Equal

// Why a call was refused. A call that's refused changes nothing.
pub type Refusal = kind_conflict | unknown_type | stale_ref | out_of_range | full

Refusal is Shown {
  fn text(self) -> Text {
    match self {
      :kind_conflict => "a type of that name already has another kind"
      :unknown_type => "the type isn't from this heap"
      :stale_ref => "the reference is from before a collection, or from another heap"
      :out_of_range => "the position is outside the object"
      :full => "the heap has no numbers left for more objects, links or types"
    }
  }
}

// Each object has a type, some bytes and some links, and keeps the sizes that it was added with.
pub type ObjectHeap { kinds: Map<Text, Kind>, arena: Arena }

pub fn ObjectHeap.new() -> ObjectHeap { ObjectHeap { kinds: Map(), arena: Arena.new() } }

// Returns the type of that name, and creates it if it's new.
pub fn ObjectHeap.define(edit self, name: Str, kind: Kind) -> Type fails Refusal {
  claim if fails { identical(self, old self) }

  if @kinds.position(name) is some(index) {
    if @kinds.value_at(index) != kind { fail :kind_conflict }
    return Type { index: u32(index) }
  }

  index = u32.of(@kinds.size) else fail :full
  @kinds[name] = kind
  Type { index }
}

// Adds an object with a copy of these bytes and links. A link that's none points at nothing.
pub fn ObjectHeap.add(edit self, of: Type, bytes: [u8], links: [Ref?] = []) -> Ref fails Refusal {
  claim if fails { identical(self, old self) }

  if of.index >= @kinds.size { fail :unknown_type }
  if not links.all(link => @can_link_to(link)) { fail :stale_ref }
  if not has_room(@arena.count(), @arena.links.size, links.size) { fail :full }

  index = @arena.add(of.index, finished_state(@kinds.value_at(of.index)), bytes, links.size)
  edit targets = @arena.links_of(index)
  for slot, link in links { targets[slot] = link?.index else null }
  Ref { index }
}

// Whether this heap accepts the reference.
pub fn ObjectHeap.has(self, object: Ref) -> Bool { null < object.index < @arena.count() }

pub fn ObjectHeap.type_of(self, object: Ref) -> Type fails Refusal {
  Type { index: @arena.types[@index_of(object)] }
}

pub fn ObjectHeap.type_name(self, of: Type) -> Str fails Refusal {
  if of.index >= @kinds.size { fail :unknown_type }
  @kinds.key_at(of.index)
}

pub fn ObjectHeap.bytes(self, object: Ref) -> [u8] fails Refusal {
  @arena.bytes_of(@index_of(object))
}

pub fn ObjectHeap.link_count(self, object: Ref) -> Size fails Refusal {
  @arena.links_of(@index_of(object)).size
}

// Follows a link, or returns none if it points at nothing.
pub fn ObjectHeap.link(self, object: Ref, slot: Int) -> Ref? fails Refusal {
  index = @arena.links_of(@index_of(object)).get(slot) else fail :out_of_range
  if index == null { none } else { Ref { index } }
}

// The number of objects, whether or not they're reachable.
pub fn ObjectHeap.object_count(self) -> Int { @arena.count() - 1 }

// The bytes that those objects take: 17 each, 4 for each link, and their own bytes.
pub fn ObjectHeap.size_in_bytes(self) -> Int { @arena.total_size() }

fn ObjectHeap.index_of(self, object: Ref) -> u32 fails Refusal {
  if not @has(object) { fail :stale_ref }
  object.index
}

fn ObjectHeap.can_link_to(self, link: Ref?) -> Bool {
  if link is some(target) { @has(target) } else { true }
}
