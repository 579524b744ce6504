// Compares the heap with the plain version, as calls and collections take turns.

import cyclemerge { Handle, ObjectHeap, Ref, Report }
import ./plain { Graph, Node, NodeType, Purpose }

// Few values, so that objects are often equal.
type Bit = u8 where it <= 1
type Slot = Int where 0 <= it <= 2
type Links = List<u8?> where it.size <= 2

// Each u8 picks one of the roots.
type Step =
  | add(NodeType, Bit, Links)
  | add_draft(NodeType, Bit, Slot)
  | add_copy(u8)
  | set_link(u8, Slot, u8?)
  | set_byte(u8, Bit)
  | freeze(u8)
  | reopen(u8)
  | correct(u8, Bit)
  | drop_root(u8)
  | collect
  | trim

// `graph.starts` and `roots` are the same objects, in the plain version and in the heap.
type Session { graph: Graph, heap: ObjectHeap, roots: List<Ref> = [], released: List<Handle> = [] }

fn Session.new(is_forgetful: Bool, uses_handles: Bool = false) -> Session {
  var session = Session { graph: Graph { uses_handles }, heap: cyclemerge.new_heap(is_forgetful) }
  session.run(:add_draft(:pair, 0, 2))
  session
}

fn Session.start(self, pick: u8) -> Int { @graph.starts[Int(pick) % @graph.starts.size] }
fn Session.root(self, pick: u8) -> Ref { @roots[Int(pick) % @roots.size] }

fn Session.keep(edit self, take node: Node, object: Ref) {
  @graph.starts.push(@graph.nodes.size)
  @graph.nodes.push(node)
  @roots.push(object)
}

fn Session.run(edit self, step: Step) {
  match step {
    :add(of, bit, picks) => {
      links = picks.map(pick => pick.map(some_pick => @root(some_pick)))
      object = @heap.add(@heap.define(of.name, of.kind), [bit], links)
      @keep(Node { of, bytes: [bit], links: picks.map(pick => pick.map(p => @start(p))) }, object)
    }
    :add_draft(of, bit, count) => {
      object = @heap.add_draft(@heap.define(of.name, of.kind), [bit], count)
      @keep(
        Node { of, bytes: [bit], links: List<Int?>.filled(count, none), is_draft: true },
        object,
      )
    }
    :add_copy(pick) => {
      original = @root(pick)
      links = List.filled_by(@heap.link_count(original), slot => @heap.link(original, slot))
      object = @heap.add(@heap.type_of(original), copy @heap.bytes(original), links)
      @keep(Node { ..@graph.nodes[@start(pick)], is_draft: false, is_merged: false }, object)
    }
    :set_link(pick, slot, target) => {
      i = @start(pick)
      link = target.map(some_pick => @root(some_pick))
      if not @graph.nodes[i].is_writable() {
        expect @heap.set_link(@root(pick), slot, link) fails :immutable
      } else if slot >= @graph.nodes[i].links.size {
        expect @heap.set_link(@root(pick), slot, link) fails :out_of_range
      } else {
        @heap.set_link(@root(pick), slot, link)
        @graph.nodes[i].links[slot] = target.map(some_pick => @start(some_pick))
      }
    }
    :set_byte(pick, bit) => if @graph.nodes[@start(pick)].is_writable() {
      @heap.set_bytes(@root(pick), 0, [bit])
      @graph.nodes[@start(pick)].bytes = [bit]
    } else {
      expect @heap.set_bytes(@root(pick), 0, [bit]) fails :immutable
    }
    :freeze(pick) => if @graph.nodes[@start(pick)].of == :cell {
      expect @heap.freeze(@root(pick)) fails :mutable_type
    } else {
      @heap.freeze(@root(pick))
      @graph.nodes[@start(pick)].is_draft = false
    }
    :reopen(pick) => {
      i = @start(pick)
      object = @root(pick)
      plain.reopen(edit @graph.nodes[i], edit @heap, object)
    }
    :correct(pick, bit) => {
      for part in [Step.reopen(pick), :set_byte(pick, bit), :freeze(pick)] { @run(part) }
    }
    :drop_root(pick) => if @roots.size > 1 {  // One stays, for later steps to pick.
      @graph.starts.remove(Int(pick) % @graph.starts.size)
      @roots.remove(Int(pick) % @roots.size)
    }
    :collect => {
      @graph.expect_exact_collection(edit @heap, edit @roots)
      @graph.follow_collection()
    }
    :trim => @heap.trim()
  }
}

test "the heap reads like a graph that's never merged" (steps: List<Step>, is_forgetful: Bool) {
  var session = Session.new(is_forgetful)
  for step in steps {
    session.run(step)
    session.graph.expect_same_reads(session.heap, session.roots)
  }

  session.run(:collect)
}

// The plain version can't say how much was unreachable, but a heap that's never trimmed can.
test "trimming changes no later collection's counts" (steps: List<Step>, is_forgetful: Bool) {
  var trimmed = Session.new(is_forgetful), untrimmed = Session.new(is_forgetful)
  for step in steps {
    if step != :trim { untrimmed.run(step) }
    trimmed.run(step)
    trimmed.heap.trim()
    expect trimmed.next_report().types == untrimmed.next_report().types
  }
}

fn Session.next_report(self) -> Report {
  var heap = copy @heap, roots = copy @roots
  heap.collect(edit roots)
}

// A u8 picks one of the roots, or one of the handles for `resolve` and `release`.
type HandleStep =
  | other(Step)
  | hold(u8)
  | watch(u8)
  | attach(u8, u8)
  | resolve(u8)
  | release(u8)
  | keep_one_root(u8)
  | collect

fn Session.make_handle(edit self, purpose: Purpose, pick: u8) {
  objects = Map.of_pairs(List.filled_by(@roots.size, i => (@graph.starts[i], @roots[i])))
  @graph.make_handle(edit @heap, purpose, @start(pick), node => objects[node])
  expect @graph.handles.all(plain => not @released.has(plain.handle))
}

fn Session.run_on_handles(edit self, step: HandleStep) {
  match step {
    :other(other) => @run(other)
    :hold(pick) => @make_handle(:hold, pick)
    :watch(pick) => @make_handle(:watch, pick)
    :attach(pick, owner) => @make_handle(:attach(@start(owner)), pick)
    :resolve(pick) => if not @graph.handles.is_empty() {
      picked = @graph.handles[Int(pick) % @graph.handles.size]
      object = @heap.resolve(picked.handle)
      expect (object is none) == (picked.node is none)
      if picked.node is some(node) and object is some(root) {
        @graph.starts.push(node)
        @roots.push(root)
      }
    }
    :release(pick) => if not @graph.handles.is_empty() {
      handle = @graph.handles.remove(Int(pick) % @graph.handles.size).handle
      @heap.release(handle)
      @released.push(handle)
    }
    :keep_one_root(pick) => {
      (start, root) = (@start(pick), @root(pick))
      (@graph.starts, @roots) = ([start], [root])
    }
    :collect => @run(:collect)
  }
}

// Each pair has a step on objects too, so that the handles have something to refer to.
test "handles act as the plain version's do" (steps: List<(Step, HandleStep)>, is_forgetful: Bool) {
  var session = Session.new(is_forgetful, uses_handles: true)
  for (step, handle_step) in steps {
    session.run(step)
    session.run_on_handles(handle_step)
    session.graph.expect_same_reads(session.heap, session.roots)
    for handle in session.released { expect session.heap.resolve(handle) fails :stale_handle }
  }

  session.run(:collect)
}
