// Compares the heap with the plain version, as calls and collections take turns.

import cyclemerge { Handle, ObjectHeap, Ref, Report }
import ./plain { Node, NodeType, PlainHandle, Purpose, expect_exact_collection, expect_same_reads }

// Few values, so that objects are often equal.
type Bit = u8 where it <= 1
type Slot = Int where 0 <= it <= 2
type Links = List<u8?> where it.size <= 2

// Each u8 picks one of the roots.
type Step =
  | add(NodeType, Bit, Links)
  | add_draft(NodeType, Bit, Slot)
  | add_copy(u8)
  | set_link(u8, Slot, u8?)
  | set_byte(u8, Bit)
  | freeze(u8)
  | reopen(u8)
  | correct(u8, Bit)
  | drop_root(u8)
  | collect
  | trim

// `starts` and `roots` are the same objects, in the plain version and in the heap.
type Session { nodes: List<Node>, starts: List<Int>, heap: ObjectHeap, roots: List<Ref> }

fn Session.new(is_forgetful: Bool) -> Session {
  heap = cyclemerge.new_heap(is_forgetful)
  var session = Session { nodes: [], starts: [], heap, roots: [] }
  session.run(:add_draft(:pair, 0, 2))
  session
}

fn Session.start(self, pick: u8) -> Int { @starts[Int(pick) % @starts.size] }
fn Session.root(self, pick: u8) -> Ref { @roots[Int(pick) % @roots.size] }

fn Session.keep(edit self, take node: Node, object: Ref) {
  @starts.push(@nodes.size)
  @nodes.push(node)
  @roots.push(object)
}

fn Session.run(edit self, step: Step) {
  match step {
    :add(of, bit, picks) => {
      links = picks.map(pick => pick.map(some_pick => @root(some_pick)))
      object = @heap.add(@heap.define(of.name, of.kind), [bit], links)
      @keep(Node { of, bytes: [bit], links: picks.map(pick => pick.map(p => @start(p))) }, object)
    }
    :add_draft(of, bit, count) => {
      object = @heap.add_draft(@heap.define(of.name, of.kind), [bit], count)
      @keep(
        Node { of, bytes: [bit], links: List<Int?>.filled(count, none), is_draft: true },
        object,
      )
    }
    :add_copy(pick) => {
      original = @root(pick)
      links = List.filled_by(@heap.link_count(original), slot => @heap.link(original, slot))
      object = @heap.add(@heap.type_of(original), copy @heap.bytes(original), links)
      @keep(Node { ..@nodes[@start(pick)], is_draft: false, is_merged: false }, object)
    }
    :set_link(pick, slot, target) => {
      i = @start(pick)
      link = target.map(some_pick => @root(some_pick))
      if not @nodes[i].is_writable() {
        expect @heap.set_link(@root(pick), slot, link) fails :immutable
      } else if slot >= @nodes[i].links.size {
        expect @heap.set_link(@root(pick), slot, link) fails :out_of_range
      } else {
        @heap.set_link(@root(pick), slot, link)
        @nodes[i].links[slot] = target.map(some_pick => @start(some_pick))
      }
    }
    :set_byte(pick, bit) => if @nodes[@start(pick)].is_writable() {
      @heap.set_bytes(@root(pick), 0, [bit])
      @nodes[@start(pick)].bytes = [bit]
    } else {
      expect @heap.set_bytes(@root(pick), 0, [bit]) fails :immutable
    }
    :freeze(pick) => if @nodes[@start(pick)].of == :cell {
      expect @heap.freeze(@root(pick)) fails :mutable_type
    } else {
      @heap.freeze(@root(pick))
      @nodes[@start(pick)].is_draft = false
    }
    :reopen(pick) => {
      i = @start(pick)
      object = @root(pick)
      plain.reopen(edit @nodes[i], edit @heap, object)
    }
    :correct(pick, bit) => {
      for part in [Step.reopen(pick), :set_byte(pick, bit), :freeze(pick)] { @run(part) }
    }
    :drop_root(pick) => if @roots.size > 1 {  // One stays, for later steps to pick.
      @starts.remove(Int(pick) % @starts.size)
      @roots.remove(Int(pick) % @roots.size)
    }
    :collect => {
      expect_exact_collection(@nodes, @starts, edit @heap, edit @roots)
      plain.note_merged(edit @nodes, @starts)
    }
    :trim => @heap.trim()
  }
}

test "the heap reads like one that's never collected" (steps: List<Step>, is_forgetful: Bool) {
  var session = Session.new(is_forgetful)
  for step in steps {
    session.run(step)
    _ = expect_same_reads(session.nodes, session.starts, session.heap, session.roots)
  }

  session.run(:collect)
}

// The plain version can't say how much was unreachable, but a heap that's never trimmed can.
test "trimming changes no later collection's counts" (steps: List<Step>, is_forgetful: Bool) {
  var trimmed = Session.new(is_forgetful), untrimmed = Session.new(is_forgetful)
  for step in steps {
    if step != :trim { untrimmed.run(step) }
    trimmed.run(step)
    trimmed.heap.trim()
    expect trimmed.next_report().types == untrimmed.next_report().types
  }
}

fn Session.next_report(self) -> Report {
  var heap = copy @heap, roots = copy @roots
  heap.collect(edit roots)
}

// A u8 picks one of the roots, or one of the handles for `resolve` and `release`.
type HandleStep =
  | other(Step)
  | hold(u8)
  | watch(u8)
  | attach(u8, u8)
  | resolve(u8)
  | release(u8)
  | keep_one_root(u8)
  | collect

type HandleSession { base: Session, handles: List<PlainHandle> = [], released: List<Handle> = [] }

fn HandleSession.make(edit self, purpose: Purpose, pick: u8) {
  objects = Map.of_pairs(List.filled_by(@base.roots.size, i => (@base.starts[i], @base.roots[i])))
  made = plain.make_handle(edit @base.heap, purpose, @base.start(pick), node => objects[node])
  expect not @released.has(made.handle) and @handles.all(other => other.handle != made.handle)
  @handles.push(made)
}

fn HandleSession.run(edit self, step: HandleStep) {
  match step {
    :collect | :other(:collect) => {
      edit base = @base
      plain.expect_exact_collection_with_handles(
        base.nodes,
        base.starts,
        edit base.heap,
        edit base.roots,
        edit @handles,
      )
      plain.merge(edit base.nodes, edit base.starts, edit @handles)
    }
    :other(other) => @base.run(other)
    :hold(pick) => @make(:hold, pick)
    :watch(pick) => @make(:watch, pick)
    :attach(pick, owner) => @make(:attach(@base.start(owner)), pick)
    :resolve(pick) => if not @handles.is_empty() {
      picked = @handles[Int(pick) % @handles.size]
      object = @base.heap.resolve(picked.handle)
      expect (object is none) == (picked.node is none)
      if picked.node is some(node) and object is some(root) {
        @base.starts.push(node)
        @base.roots.push(root)
      }
    }
    :release(pick) => if not @handles.is_empty() {
      handle = @handles.remove(Int(pick) % @handles.size).handle
      @base.heap.release(handle)
      @released.push(handle)
    }
    :keep_one_root(pick) => {
      (start, root) = (@base.start(pick), @base.root(pick))
      (@base.starts, @base.roots) = ([start], [root])
    }
  }
}

// Each pair has a step on objects too, so that the handles have something to refer to.
test "handles act as the plain version's do" (steps: List<(Step, HandleStep)>, is_forgetful: Bool) {
  var session = HandleSession { base: Session.new(is_forgetful) }
  for (step, handle_step) in steps {
    session.run(:other(step))
    session.run(handle_step)
    Session { nodes, starts, heap, roots } = session.base
    _ = expect_same_reads(nodes, starts, heap, roots, session.handles)
    for handle in session.released { expect heap.resolve(handle) fails :stale_handle }
  }

  session.run(:collect)
}
