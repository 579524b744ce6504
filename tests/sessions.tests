// Compares the heap with the plain version, as calls and collections take turns.

import cyclemerge { ObjectHeap, Ref, Report }
import ./plain { Node, NodeType, expect_exact_collection, expect_same_reads }

// Few values, so that objects are often equal.
type Bit = u8 where it <= 1
type Slot = Int where 0 <= it <= 2
type Links = List<u8?> where it.size <= 2

// Each u8 picks one of the roots.
type Step =
  | add(NodeType, Bit, Links)
  | add_draft(NodeType, Bit, Slot)
  | add_copy(u8)
  | set_link(u8, Slot, u8?)
  | set_byte(u8, Bit)
  | freeze(u8)
  | drop_root(u8)
  | collect
  | trim

// `starts` and `roots` are the same objects, in the plain version and in the heap.
type Session { nodes: List<Node>, starts: List<Int>, heap: ObjectHeap, roots: List<Ref> }

fn Session.new(is_forgetful: Bool) -> Session {
  heap = if is_forgetful { cyclemerge.forgetful_heap() } else { ObjectHeap.new(1) }
  var session = Session { nodes: [], starts: [], heap, roots: [] }
  session.run(:add_draft(:pair, 0, 2))
  session
}

fn Session.start(self, pick: u8) -> Int { @starts[Int(pick) % @starts.size] }
fn Session.root(self, pick: u8) -> Ref { @roots[Int(pick) % @roots.size] }

fn Session.keep(edit self, take node: Node, object: Ref) {
  @starts.push(@nodes.size)
  @nodes.push(node)
  @roots.push(object)
}

fn Session.run(edit self, step: Step) {
  match step {
    :add(of, bit, picks) => {
      links = picks.map(pick => pick.map(some_pick => @root(some_pick)))
      object = @heap.add(@heap.define(of.name, of.kind), [bit], links)
      @keep(Node { of, bytes: [bit], links: picks.map(pick => pick.map(p => @start(p))) }, object)
    }
    :add_draft(of, bit, count) => {
      object = @heap.add_draft(@heap.define(of.name, of.kind), [bit], count)
      @keep(
        Node { of, bytes: [bit], links: List<Int?>.filled(count, none), is_draft: true },
        object,
      )
    }
    :add_copy(pick) => {
      original = @root(pick)
      links = List.filled_by(@heap.link_count(original), slot => @heap.link(original, slot))
      object = @heap.add(@heap.type_of(original), copy @heap.bytes(original), links)
      @keep(Node { ..@nodes[@start(pick)], is_draft: false }, object)
    }
    :set_link(pick, slot, target) => {
      i = @start(pick)
      link = target.map(some_pick => @root(some_pick))
      if not @nodes[i].is_writable() {
        expect @heap.set_link(@root(pick), slot, link) fails :immutable
      } else if slot >= @nodes[i].links.size {
        expect @heap.set_link(@root(pick), slot, link) fails :out_of_range
      } else {
        @heap.set_link(@root(pick), slot, link)
        @nodes[i].links[slot] = target.map(some_pick => @start(some_pick))
      }
    }
    :set_byte(pick, bit) => if @nodes[@start(pick)].is_writable() {
      @heap.set_bytes(@root(pick), 0, [bit])
      @nodes[@start(pick)].bytes = [bit]
    } else {
      expect @heap.set_bytes(@root(pick), 0, [bit]) fails :immutable
    }
    :freeze(pick) => if @nodes[@start(pick)].of == :cell {
      expect @heap.freeze(@root(pick)) fails :mutable_type
    } else {
      @heap.freeze(@root(pick))
      @nodes[@start(pick)].is_draft = false
    }
    :drop_root(pick) => if @roots.size > 1 {  // One stays, for later steps to pick.
      @starts.remove(Int(pick) % @starts.size)
      @roots.remove(Int(pick) % @roots.size)
    }
    :collect => expect_exact_collection(@nodes, @starts, edit @heap, edit @roots)
    :trim => @heap.trim()
  }
}

test "the heap reads like one that's never collected" (steps: List<Step>, is_forgetful: Bool) {
  var session = Session.new(is_forgetful)
  for step in steps {
    session.run(step)
    _ = expect_same_reads(session.nodes, session.starts, session.heap, session.roots)
  }

  session.run(:collect)
}

// The plain version can't say how much was unreachable, but a heap that's never trimmed can.
test "trimming changes no later collection's counts" (steps: List<Step>, is_forgetful: Bool) {
  var trimmed = Session.new(is_forgetful), untrimmed = Session.new(is_forgetful)
  for step in steps {
    if step != :trim { untrimmed.run(step) }
    trimmed.run(step)
    trimmed.heap.trim()
    expect trimmed.next_report().types == untrimmed.next_report().types
  }
}

fn Session.next_report(self) -> Report {
  var heap = copy @heap, roots = copy @roots
  heap.collect(edit roots)
}
