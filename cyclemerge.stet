// A heap of linked objects, whose collector merges the immutable ones that no sequence of reads can
// tell apart, even when they form loops.

pub module

import ./core/arena { Arena, Object, count_one, has_room }
import ./core/audit { has_lost_exactly, has_true_merged, has_true_shortcuts, is_minimal }
import ./core/collection { keeps_identities, reads_the_same }
import ./core/footprint
import ./core/handles { Handles }
import ./core/measures { Measure }
import ./core/nodes { no_index, null }
import ./core/savings
import ./core/store { Contents, State }
import ./core/ties { Tie }

pub type Handle = handles.Handle
pub type Report = savings.Report
pub type TypeReport = savings.TypeReport
pub type Usage = savings.Usage

// What may happen to the objects of a type.
pub type Kind =
  | value     // Immutable, and merged with any that read the same.
  | identity  // Immutable, but never merged, so comparing two Refs stays meaningful.
  | mutable   // Can be written at any time, and is never merged.

table finished_state(kind: Kind) -> State {
  :value    => :shareable
  :identity => :read_only
  :mutable  => :writable
}

// A type of object, from `define`. A heap with another id refuses it.
pub type Type { index: u32, heap_id: u32 }

Type is Equal

// Refers to an object until the next collection, after which it's refused. So it serves as a key
// only until then. A heap with another id always refuses it.
pub type Ref { index: u32, heap_id: u32, epoch: Int }

Ref is Equal

// Why a call was refused. A call that's refused changes nothing.
pub type Refusal =
  | kind_conflict
  | unknown_type
  | stale_ref
  | out_of_range
  | immutable
  | mutable_type
  | full
  | stale_handle
  | merged

Refusal is Shown {
  fn text(self) -> Text {
    match self {
      :kind_conflict => "a type of that name already has another kind"
      :unknown_type => "the type isn't from this heap"
      :stale_ref => "the reference is from before a collection, or from another heap"
      :out_of_range => "the position is outside the object"
      :immutable => "the object is immutable"
      :mutable_type => "an object of a mutable type can't be frozen"
      :full => "the heap has no numbers left for more objects, links or types"
      :stale_handle => "the handle has been released, or is from another heap"
      :merged => "the value has been merged with others, which a write would change too"
    }
  }
}

// Each object has a type, some bytes and some links, and keeps the sizes that it was added with.
pub type ObjectHeap {
  id: u32,
  kinds: Map<Text, Kind>,  // A type's index is its position here.
  arena: Arena,
  handles: Handles,
  epoch: Int,  // The number of collections so far.
}
  claim @arena.is_sound() and @arena.has_true_usage() and @arena.usage.size == @kinds.size
  claim @handles.heap_id == @id and @handles.are_in(@arena)

  // A heap keeps the id that it was made with.
  claim every pub method { @id == old @id }

  // A Ref that has gone stale never comes back to life.
  claim every pub method { @epoch >= old @epoch }

  // A type keeps its number, its name and its kind.
  claim every pub method { (old @kinds).entry_list().is_prefix_of(@kinds.entry_list()) }

  // What's immutable stays so, until it's reopened.
  claim every pub method except [reopen] {
    every object: Ref {
      if (old self).has(object) and not (old self).is_writable(object) { not @is_writable(object) }
    }
  }

  // Nothing that's added, frozen or written shows up in an immutable object.
  claim every pub method except [reopen, collect] {
    every object: Ref {
      if (old self).has(object) and not (old self).is_writable(object) {
        @has(object) and @object(object) == (old self).object(object)
      }
    }
  }

  // Only a collection changes which objects count as merged.
  claim every pub method except [collect] { identical(@arena.merged, old @arena.merged) }

  // Only reopening uses up numbers that aren't an object's, and it takes one at most.
  claim every pub method except [reopen] { @arena.extra_entries <= old @arena.extra_entries }
  claim every pub method { @arena.extra_entries <= old @arena.extra_entries + 1 }

  // Adding, freezing, reopening, writing and trimming change no handle.
  claim every pub method except [hold, watch, attach, release, collect] {
    @handles.are_unchanged(old @handles)
  }

  // A handle is never made twice, so a released one stays released. An empty one stays empty.
  claim every pub method {
    every handle: Handle {
      if (old @handles).has_made(handle) {
        @handles.has_made(handle)
          and ((old self).has_handle(handle) or not @has_handle(handle))
          and ((old self).tie(handle).object != null or @tie(handle).object == null)
      }
    }
  }

// All that can be read from an object. Each read claims to return its own part of this.
spec fn ObjectHeap.object(self, object: Ref) -> Object { @arena.object(object.index) }

// Whether every object of the earlier heap is as it was, apart from one that may have changed.
spec fn ObjectHeap.keeps_objects(self, earlier: ObjectHeap, changed: Ref?) -> Bool {
  @epoch == earlier.epoch and @arena.keeps_objects(earlier.arena, changed?.index else null)
}

// Whether this heap made the handle, and it hasn't been released.
spec fn ObjectHeap.has_handle(self, handle: Handle) -> Bool { @handles.get(handle) is not none }

// The handle's object and its owner, as core/ties.stet explains.
spec fn ObjectHeap.tie(self, handle: Handle) -> Tie { @handles.tie(handle) }

// Whether the heap is the earlier one, with one more handle that it had never made.
spec fn ObjectHeap.adds_handle(self, earlier: ObjectHeap, handle: Handle, tie: Tie) -> Bool {
  not earlier.handles.has_made(handle)
    and @handles.has_made(handle)
    and @handles.get(handle) == tie
    and @handle_count() == earlier.handle_count() + 1
    and @changes_only(earlier, handle)
}

spec fn ObjectHeap.changes_only(self, earlier: ObjectHeap, handle: Handle) -> Bool {
  @epoch == earlier.epoch
    and identical(@arena, earlier.arena)
    and identical(@kinds, earlier.kinds)
    and every other: Handle {
      other == handle or @handles.get(other) == earlier.handles.get(other)
    }
}

// What a collection redirects, besides links.
spec type Start = root(Int) | object_of(Handle) | owner_of(Handle)

// This is null if there's no such object.
spec fn ObjectHeap.index_at(self, roots: [Ref], start: Start) -> u32 {
  match start {
    :root(i) => roots.get(i)?.index else null
    :object_of(handle) => @tie(handle).object
    :owner_of(handle) => @tie(handle).owner
  }
}

// Whether that's the state that a finished object of that kind should be in.
spec fn suits(state: State, kind: Kind) -> Bool {
  (state == :shareable) == (kind == :value) and (state == :writable) == (kind == :mutable)
}

spec fn ObjectHeap.kind_of_object(self, object: Ref) -> Kind? {
  index = @object(object).contents.type_index
  if index < @kinds.size { @kinds.value_at(index) } else { none }
}

spec fn ObjectHeap.is_of_kind(self, object: Ref) -> Bool {
  @kind_of_object(object) is some(kind) and suits(@object(object).contents.state, kind)
}

// Give each heap an id that no other has had. A copy of a heap keeps its id.
pub fn ObjectHeap.new(id: u32) -> ObjectHeap {
  claim result.id == id and result.object_count() == 0 and result.handle_count() == 0
  claim result.arena.extra_entries == 0 and every index: u32 { not result.arena.merged.has(index) }

  ObjectHeap { id, kinds: Map(), arena: Arena.new(), handles: Handles.new(id), epoch: 0 }
}

// Returns the type of that name, and creates it if it's new.
pub fn ObjectHeap.define(edit self, name: Str, kind: Kind) -> Type fails Refusal {
  claim if fails { identical(self, old self) }
  claim if succeeds { @has_type(result) and @kinds.get(name) == kind }
  claim if succeeds {
    @type_name(result) == name and @kinds.value_at(result.index) == kind
  }

  claim succeeds
    == if (old @kinds).get(name) is some(known) { known == kind } else { old @kinds.size < 1 << 32 }
  claim @keeps_objects(old self, none)
  claim never panics

  if @kinds.position(name) is some(index) {
    if @kinds.value_at(index) != kind { fail :kind_conflict }
    return Type { index: u32(index), heap_id: @id }
  }

  index = u32.of(@kinds.size) else fail :full
  @kinds[name] = kind
  @arena.usage.push(Usage {})
  Type { index, heap_id: @id }
}

// Adds an object with a copy of these bytes and links. A link that's none points at nothing.
pub inline fn ObjectHeap.add(edit self, of: Type, bytes: [u8], links: [Ref?] = []) -> Ref
    fails Refusal {
  claim if fails { identical(self, old self) }
  claim if succeeds { @has(result) and not (old self).has(result) }
  claim if succeeds {
    every link in links {
      if link is some(target) { (old self).has(target) }
    }
  }

  claim succeeds
    == (@has_type(of)
      and links.all(link => (old self).can_link_to(link))
      and has_room(old @arena.numbers_used(), old @arena.nodes.links.size, links.size))

  // It reads back as it was added, and no other object changes.
  claim if succeeds {
    @type_of(result) == of and @bytes(result) == bytes and @is_of_kind(result)
  }

  claim if succeeds { @link_count(result) == links.size }
  claim if succeeds {
    every slot, link in links { @link(result, slot) == link }
  }

  claim @keeps_objects(old self, none)
  claim never panics except [count_one]

  state = finished_state(@kind_of(of))
  if not links.all(link => @can_link_to(link)) { fail :stale_ref }

  @check_room(links.size)
  index = @arena.add(of.index, state, bytes, links.size, (edit targets) => {
    for link in links { targets.push(link?.index else null) }
  })

  @ref_to(index)
}

// Adds an object whose links point at nothing yet, which is how a loop of immutable objects starts.
// Until it's frozen, it can be written and is never merged.
pub fn ObjectHeap.add_draft(edit self, of: Type, bytes: [u8], link_count: Size) -> Ref
    fails Refusal {
  claim if succeeds { @is_writable(result) } else { identical(self, old self) }
  claim succeeds
    == (@has_type(of)
      and has_room(old @arena.numbers_used(), old @arena.nodes.links.size, link_count))
  claim if succeeds {
    not (old self).has(result) and @type_of(result) == of and @bytes(result) == bytes
  }

  claim if succeeds { @link_count(result) == link_count }
  claim if succeeds {
    every slot in 0..link_count { @link(result, slot) is none }
  }

  claim @keeps_objects(old self, none)
  claim never panics except [count_one]

  if not @has_type(of) { fail :unknown_type }
  @check_room(link_count)
  index = @arena.add(
    of.index,
    :writable,
    bytes,
    link_count,
    (edit targets) => targets.grow_by(link_count, null),
  )
  @ref_to(index)
}

// Makes a draft immutable. It does nothing to an object that's immutable already.
pub fn ObjectHeap.freeze(edit self, object: Ref) fails Refusal {
  claim if succeeds { @has(object) and not @is_writable(object) } else { identical(self, old self) }
  claim if (old self).is_writable(object) and succeeds { @is_of_kind(object) }
  claim succeeds == ((old self).has(object) and @kind_of_object(object) is some(:value | :identity))

  // Only its state changes.
  spec before = (old self).object(object)
  claim @object(object).contents
    == Contents { ..before.contents, state: @object(object).contents.state }
  claim @object(object).links == before.links
  claim @keeps_objects(old self, object)
  claim never panics

  kind = @kind_of(@type_of(object))
  if kind == :mutable { fail :mutable_type }
  if @is_writable(object) { @arena.freeze(object.index, finished_state(kind)) }
  proof arena.usage_is_unchanged(old @arena, @arena)
}

// Makes a finished object a draft again, so that it can be corrected in place. It does nothing to a
// draft or a mutable object. A value that a collection has merged is refused, since it stands for
// other objects too.
pub fn ObjectHeap.reopen(edit self, object: Ref) fails Refusal {
  spec before = (old self).object(object)
  claim if succeeds { @is_writable(object) }
  claim if fails or (old self).is_writable(object) { identical(self, old self) }
  claim succeeds
    == ((old self).has(object)
      and (before.contents.state != :shareable
        or (not (old @arena).merged.has(object.index)
          and has_room(old @arena.numbers_used(), old @arena.nodes.links.size, 0))))

  // Only its state changes.
  claim @object(object).contents
    == Contents { ..before.contents, state: @object(object).contents.state }
  claim @object(object).links == before.links
  claim @keeps_objects(old self, object)
  claim every other: Ref { @has(other) == (old self).has(other) }
  claim @object_count() == (old self).object_count()
    and @size_in_bytes() == (old self).size_in_bytes()
  claim never panics

  index = @index_of(object)
  match @arena.entry_of(index).state {
    :writable => return
    :read_only => {}
    :shareable => {
      if @arena.merged.has(index) { fail :merged }
      @check_room(0)
    }
  }

  @arena.reopen(index)
  proof arena.usage_is_unchanged(old @arena, @arena)
}

// Points one link of a draft or a mutable object at the target, or at nothing.
pub inline fn ObjectHeap.set_link(edit self, object: Ref, slot: Int, target: Ref?) fails Refusal {
  claim if fails { identical(self, old self) }
  claim succeeds
    == ((old self).is_writable(object)
      and (target is none or (target is some(other) and (old self).has(other)))
      and 0 <= slot < (old @arena).links_of(object.index).size)

  // It changes that link of that object, and nothing else.
  spec before = (old self).object(object)
  claim if succeeds {
    @object(object)
      == Object { ..before, links: before.links.with_item_at(slot, target?.index else null) }
  }

  claim @keeps_objects(old self, object)
  claim never panics

  @check_writable(object)
  if not @can_link_to(target) { fail :stale_ref }
  edit link = @arena.links_of(object.index).get(slot) else fail :out_of_range
  link = target?.index else null
}

// Overwrites some bytes of a draft or a mutable object, starting at position `at`.
pub fn ObjectHeap.set_bytes(edit self, object: Ref, at: Int, bytes: [u8]) fails Refusal {
  claim if fails { identical(self, old self) }
  claim succeeds
    == ((old self).is_writable(object)
      and 0 <= at <= (old @arena).bytes_of(object.index).size - bytes.size)

  // It changes those bytes of that object, and nothing else.
  spec before = (old self).object(object)
  claim if succeeds {
    @object(object) == Object {
      ..before,
      contents: Contents {
        ..before.contents,
        bytes: before.contents.bytes[..at] + bytes + before.contents.bytes[at + bytes.size..],
      },
    }
  }

  claim @keeps_objects(old self, object)
  claim never panics

  @check_writable(object)
  edit contents = @arena.bytes_of(object.index)
  if not 0 <= at <= contents.size - bytes.size { fail :out_of_range }
  contents[at..at + bytes.size].copy_from(bytes)
  proof arena.usage_is_unchanged(old @arena, @arena)
}

// Makes a handle that keeps the object alive, as a root does.
pub fn ObjectHeap.hold(edit self, object: Ref) -> Handle fails Refusal {
  claim succeeds == (old self).has(object)
  claim if fails { identical(self, old self) }
  claim if succeeds {
    @adds_handle(old self, result, Tie { object: object.index, owner: null })
  }

  @handles.add(Tie { object: @index_of(object), owner: null })
}

// Makes a handle that keeps nothing alive. The collection that finds the object unreachable empties
// it.
pub fn ObjectHeap.watch(edit self, object: Ref) -> Handle fails Refusal {
  claim succeeds == (old self).has(object)
  claim if fails { identical(self, old self) }
  claim if succeeds {
    @adds_handle(old self, result, Tie { object: object.index, owner: object.index })
  }

  index = @index_of(object)
  @handles.add(Tie { object: index, owner: index })
}

// Makes a handle that keeps the object alive while the owner is reachable, and doesn't keep the
// owner alive. The collection that finds the owner unreachable empties it.
pub fn ObjectHeap.attach(edit self, object: Ref, owner: Ref) -> Handle fails Refusal {
  claim succeeds == ((old self).has(object) and (old self).has(owner))
  claim if fails { identical(self, old self) }
  claim if succeeds {
    @adds_handle(old self, result, Tie { object: object.index, owner: owner.index })
  }

  @handles.add(Tie { object: @index_of(object), owner: @index_of(owner) })
}

// Returns the current Ref of the handle's object, or none if the handle is empty.
pub fn ObjectHeap.resolve(self, handle: Handle) -> Ref? fails Refusal {
  claim succeeds == @has_handle(handle)
  claim if succeeds {
    (result?.index else null) == @tie(handle).object and @can_link_to(result)
  }

  claim never panics

  tie = @handles.get(handle) else fail :stale_handle
  if tie.object == null { none } else { @ref_to(tie.object) }
}

// Ends a handle, whether or not it's empty. That frees no object until the next collection.
pub fn ObjectHeap.release(edit self, handle: Handle) fails Refusal {
  claim succeeds == (old self).has_handle(handle)
  claim if fails { identical(self, old self) }
  claim not @has_handle(handle) and @changes_only(old self, handle)
  claim if succeeds { @handle_count() == (old self).handle_count() - 1 }
  claim never panics

  if not @handles.remove(handle) { fail :stale_handle }
}

// The number of handles that haven't been released, including the empty ones.
pub fn ObjectHeap.handle_count(self) -> Int { @handles.count() }

// Frees what the roots and handles don't lead to, merges the values that no sequence of reads can
// tell apart, and compacts the rest. The roots are updated in place, and every other Ref goes
// stale.
pub fn ObjectHeap.collect(edit self, edit roots: [Ref]) -> ignorable Report fails Refusal {
  claim fails == (old roots).any(root => not (old self).has(root))
  claim if fails { identical(self, old self) and roots == old roots }
  claim if succeeds { @epoch > old @epoch and @arena.extra_entries == 0 }
  claim if succeeds {
    every object: Ref {
      if (old self).has(object) { not @has(object) }
    }
  }

  // Every root is current afterward, so none is null, and the next two claims cover them all.
  claim if succeeds {
    every root in roots { @has(root) }
  }

  // Every sequence of reads gives what it did, so nothing immutable becomes writable. That holds
  // from each root, and from a handle's object and its owner unless the handle is now empty.
  claim if succeeds {
    every start: Start {
      (was, now) = ((old self).index_at(old roots, start), @index_at(roots, start))
      now == null or (was != null and reads_the_same(old @arena, was, @arena, now))
    }
  }

  // No object is split in two, and only immutable values are merged. So each start is the object
  // that it was, or a value that this was merged with.
  claim if succeeds {
    every start: Start {
      every other: Start {
        (was, now) = ((old self).index_at(old roots, start), @index_at(roots, start))
        (other_was, other_now) = ((old self).index_at(old roots, other), @index_at(roots, other))
        now == null
          or other_now == null
          or keeps_identities(old @arena, was, other_was, @arena, now, other_now)
      }
    }
  }

  // No handle is made or released. A hold is never emptied, and nothing else becomes a hold.
  claim @handle_count() == (old self).handle_count()
  claim every handle: Handle {
    (was, now) = ((old self).tie(handle), @tie(handle))
    @has_handle(handle) == (old self).has_handle(handle)
      and (was.object != null and was.owner == null) == (now.object != null and now.owner == null)
  }

  // The report lists just the handles that were emptied, once each, in the order that they were
  // made.
  claim if succeeds {
    handles.are_oldest_first(result.emptied) and every handle: Handle {
      result.emptied.has(handle)
        == ((old self).tie(handle).object != null and @tie(handle).object == null)
    }
  }

  // Each type's row has what's left as kept, and all that the type lost as merged or unreachable.
  claim if succeeds { result.types.map(row => row.name) == @kinds.keys() }
  claim if succeeds {
    every measure: Measure {
      measure.of_types(result.types.map(row => row.kept)) == @arena.measured(measure)
        and measure.of_types(result.types.map(row => row.merged))
            + measure.of_types(result.types.map(row => row.unreachable))
          == (old @arena).measured(measure) - @arena.measured(measure)
    }
  }

  claim if succeeds {
    result.memory_before == (old self).memory_in_use() and result.memory_after == @memory_in_use()
  }

  // Nothing is left for a second collection to save, and its shortcuts can trust what they find.
  tested claim if succeeds {
    has_true_shortcuts(@arena)
      and is_minimal(@arena, roots.map(root => root.index), @handles.list())
  }

  // Just the unreachable objects are freed, and just the handles that they own are emptied.
  tested claim if succeeds {
    has_lost_exactly(
      old @arena,
      (old roots).map(root => root.index),
      (old @handles).list(),
      @handles.list(),
      result.total().unreachable.objects,
    )
  }

  // An object is recorded as merged exactly when it stands for more than one that was added.
  tested claim if succeeds {
    has_true_merged(
      old @arena,
      (old roots).map(root => root.index) + (old @handles).list().objects,
      @arena,
      roots.map(root => root.index) + @handles.list().objects,
    )
  }

  claim terminates

  if roots.any(root => not @has(root)) { fail :stale_ref }

  memory_before = @memory_in_use()
  before = copy @arena.usage
  var targets = roots.map(root => root.index), ties = @handles.list()
  targets.append(ties.held_objects())  // As roots, they're spared the slower search of the ties.
  (unreachable, numbers) = collection.collect(edit @arena, edit targets, edit ties)
  emptied = @handles.update(ties, proof_only(numbers))
  @handles.give_room_back()
  @epoch += 1
  for i, edit root in roots { root = @ref_to(targets[i]) }
  prove every i, root in roots {
    root.index != no_index and root.index == numbers.of((old roots)[i].index)
  }

  prove every start: Start {
    now = @index_at(roots, start)
    now == null or (now != no_index and now == numbers.of((old self).index_at(old roots, start)))
  }

  types = savings.by_type(@kinds.keys(), before, unreachable, @arena.usage)
  Report { types, memory_before, memory_after: @memory_in_use(), emptied }
}

// Gives all spare room back. It isn't a collection: it frees and merges no object, and no Ref goes
// stale.
pub fn ObjectHeap.trim(edit self) {
  // Every call's claims are in these terms, so it reads and accepts just what it did before.
  claim @keeps_objects(old self, none) and @kinds.entry_list() == (old @kinds).entry_list()
  claim every object: Ref { @has(object) == (old self).has(object) }
  claim @arena.count() == old @arena.count() and @arena.nodes.links == old @arena.nodes.links
  claim @arena.usage == old @arena.usage

  claim @memory_in_use() <= (old self).memory_in_use()
  claim never panics

  @kinds.shrink_to_fit()
  @arena.give_room_back()
  @handles.give_room_back()
}

// Whether this heap accepts the reference.
pub inline fn ObjectHeap.has(self, object: Ref) -> Bool {
  claim if result { object.epoch == @epoch }

  object.heap_id == @id and object.epoch == @epoch and @arena.has(object.index)
}

// A heap only gives out Refs that it has, and every call claims to refuse any that it hasn't. So
// nothing is read, written or stored through a Ref from a heap with another id, whenever it was
// made, and the two heaps' Refs are never equal.
pub proof fn refs_are_not_shared(heap: ObjectHeap, other: ObjectHeap, object: Ref) {
  require heap.id != other.id
  claim not (heap.has(object) and other.has(object))
}

// The same goes for Types, whose ids `define` and `type_of` claim to take from their heap.
pub proof fn types_are_not_shared(heap: ObjectHeap, other: ObjectHeap, of: Type) {
  require heap.id != other.id
  claim not (heap.has_type(of) and other.has_type(of))
}

// The same goes for handles, which the calls that make them claim to take from their heap.
pub proof fn handles_are_not_shared(heap: ObjectHeap, other: ObjectHeap, handle: Handle) {
  require heap.id != other.id
  claim not (heap.handles.has_made(handle) and other.handles.has_made(handle))
  claim not (heap.handles.has_made(handle) and other.has_handle(handle))
}

// Whether the reference is to a draft or a mutable object.
pub inline fn ObjectHeap.is_writable(self, object: Ref) -> Bool {
  claim never panics
  claim result == (@has(object) and @object(object).contents.state == :writable)

  @has(object) and @arena.entry_of(object.index).state == :writable
}

pub fn ObjectHeap.type_of(self, object: Ref) -> Type fails Refusal {
  claim succeeds == @has(object)
  claim if succeeds {
    result == Type { index: @object(object).contents.type_index, heap_id: @id }
  }

  claim never panics

  Type { index: @arena.entry_of(@index_of(object)).type_index, heap_id: @id }
}

pub fn ObjectHeap.type_name(self, of: Type) -> Str fails Refusal {
  claim succeeds == @has_type(of)

  if not @has_type(of) { fail :unknown_type }
  @kinds.key_at(of.index)
}

pub inline fn ObjectHeap.bytes(self, object: Ref) -> [u8] fails Refusal {
  claim succeeds == @has(object)
  claim if succeeds { result == @object(object).contents.bytes }
  claim never panics

  @arena.bytes_of(@index_of(object))
}

pub inline fn ObjectHeap.link_count(self, object: Ref) -> Size fails Refusal {
  claim succeeds == @has(object)
  claim if succeeds { result == @object(object).links.size }
  claim never panics

  @arena.links_of(@index_of(object)).size
}

// Follows a link, or returns none if it points at nothing.
pub inline fn ObjectHeap.link(self, object: Ref, slot: Int) -> Ref? fails Refusal {
  claim succeeds == (@has(object) and 0 <= slot < @arena.links_of(object.index).size)
  claim if succeeds { (result?.index else null) == @object(object).links[slot] }
  claim if succeeds { @can_link_to(result) }
  claim never panics

  index = @arena.links_of(@index_of(object)).get(slot) else fail :out_of_range
  if index == null { none } else { @ref_to(index) }
}

// The number of objects, whether or not they're reachable.
pub fn ObjectHeap.object_count(self) -> Int {
  claim result == @arena.measured(Measure { type_index: none, counts_bytes: false })

  @arena.count() - 1
}

// The bytes that those objects are counted at: 17 each, 4 for each link, and their own bytes.
// For what they really take, see `memory_in_use`.
pub fn ObjectHeap.size_in_bytes(self) -> Int {
  claim result == @arena.measured(Measure { type_index: none, counts_bytes: true })

  @arena.total_size
}

// The bytes that the heap's objects, types, handles and tables take, with whatever is stored once
// counted once. That leaves out spare room, and a collection's working memory. It looks at each
// type, but at no object.
pub fn ObjectHeap.memory_in_use(self) -> Int {
  @arena.memory_in_use()
    + @handles.memory_in_use()
    + memory_of_types(@kinds)
    + footprint.of_table(@kinds.size)
}

fn memory_of_types(kinds: Map<Text, Kind>) -> Int {
  claim result == kinds.entry_list().sum(entry => footprint.of_type(entry.key.size))

  var total = 0
  for name, _ in kinds { total += footprint.of_type(name.size) }
  total
}

inline fn ObjectHeap.ref_to(self, index: u32) -> Ref { Ref { index, heap_id: @id, epoch: @epoch } }

inline fn ObjectHeap.check_room(self, link_count: Size) fails Refusal {
  if not has_room(@arena.numbers_used(), @arena.nodes.links.size, link_count) { fail :full }
}

inline fn ObjectHeap.has_type(self, of: Type) -> Bool {
  of.heap_id == @id and of.index < @kinds.size
}

inline fn ObjectHeap.kind_of(self, of: Type) -> Kind fails Refusal {
  if not @has_type(of) { fail :unknown_type }
  @kinds.value_at(of.index)
}

inline fn ObjectHeap.check_writable(self, object: Ref) fails Refusal {
  if not @has(object) { fail :stale_ref }
  if not @is_writable(object) { fail :immutable }
}

inline fn ObjectHeap.index_of(self, object: Ref) -> u32 fails Refusal {
  if not @has(object) { fail :stale_ref }
  object.index
}

inline fn ObjectHeap.can_link_to(self, link: Ref?) -> Bool {
  if link is some(target) { @has(target) } else { true }
}
