// Counts the copies of contents that a heap stores, and compares that with what README.md allows.

import cyclemerge { Kind, ObjectHeap, Ref, collect_and_audit }

// Each object has this many bytes, which is more than all else in one of these heaps.
const copy_size = 32_000

// An object's first byte, and whether it has a link. There are few, so that they're often equal,
// and so that even a forgetful heap is within its limit of eight different contents.
type Letter = u8 where it <= 7
type Contents { letter: Letter, has_link: Bool }

// Each u8 picks one of the objects.
type Step =
  | add(Kind, Contents)
  | add_draft(Contents)
  | add_many(Kind, Contents)
  | reopen(u8)
  | write(u8, Letter)
  | freeze(u8)
  | correct(u8, Letter)
  | drop(u8)
  | collect
  | trim

type Steps = List<Step> where it.size <= 60
type Stage = draft | reopened | finished
type Tracked { object: Ref, kind: Kind, contents: Contents, stage: Stage }

// Since the last collection, `shared` has the contents that another value may be added with for
// free, and `corrected` has the values that have had their extra copy.
type Budget {
  heap: ObjectHeap,
  objects: List<Tracked> = [],
  copies: Int = 0,
  shared: Set<Contents> = Set(),
  corrected: Set<Ref> = Set(),
}

fn Contents.bytes(self) -> List<u8> { concat([[@letter], "x".repeat(copy_size - 1)]) }

fn Budget.keep(edit self, tracked: Tracked) {
  @objects.push(tracked)
  is_finished_value = tracked.kind == :value and tracked.stage == :finished
  if not (is_finished_value and @shared.has(tracked.contents)) { @copies += 1 }
  if is_finished_value { @shared.add(tracked.contents) }
}

fn Budget.run(edit self, step: Step) {
  match step {
    :add(kind, contents) => {
      links = List<Ref?>.filled(Int(contents.has_link), none)
      object = @heap.add(@heap.define(kind.name, kind), contents.bytes(), links)
      stage = if kind == :mutable { Stage.draft } else { :finished }
      @keep(Tracked { object, kind, contents, stage })
    }
    :add_draft(contents) => {
      of = @heap.define("value", :value)
      object = @heap.add_draft(of, contents.bytes(), Int(contents.has_link))
      @keep(Tracked { object, kind: :value, contents, stage: :draft })
    }
    // If they're of a type of value, they're drafts.
    :add_many(kind, contents) => for _ in 0..5 {
      @run(if kind == :value { :add_draft(contents) } else { :add(kind, contents) })
    }
    :reopen(pick) => {
      edit picked = @objects[Int(pick) % @objects.size]
      if picked.stage != :finished { return }
      @heap.reopen(picked.object) catch :merged { return }
      picked.stage = :reopened
      if picked.kind == :value and @corrected.add(picked.object) { @copies += 1 }
    }
    :write(pick, letter) => {
      edit picked = @objects[Int(pick) % @objects.size]
      if picked.stage == :finished { return }
      @heap.set_bytes(picked.object, 0, [letter])
      picked.contents.letter = letter
    }
    :freeze(pick) => {
      edit picked = @objects[Int(pick) % @objects.size]
      if picked.kind == :mutable { return }
      @heap.freeze(picked.object)
      if picked.kind == :value and picked.stage == :draft { @shared.add(picked.contents) }
      picked.stage = :finished
    }
    :correct(pick, letter) => {
      for part in [Step.reopen(pick), :write(pick, letter), :freeze(pick)] { @run(part) }
    }
    // One stays, for later steps to pick.
    :drop(pick) => if @objects.size > 1 { @objects.remove(Int(pick) % @objects.size) }
    :collect => @collect()
    :trim => @heap.trim()
  }
}

// What's left may take no more than it would if it had just been added.
fn Budget.collect(edit self) {
  var roots = @objects.map(tracked => tracked.object)
  collect_and_audit(edit @heap, edit roots)
  (@copies, @shared, @corrected) = (0, Set(), Set())
  for i, tracked in replace(edit @objects, []) {
    if not roots[..i].has(roots[i]) { @keep(Tracked { ..tracked, object: roots[i] }) }
  }
}

test "a heap stores no more copies than it's allowed, and none is wrongly shared" (
  steps: Steps,
  is_forgetful: Bool,
) {
  var budget = Budget { heap: cyclemerge.new_heap(is_forgetful) }
  budget.run(:add(:value, Contents { letter: 0, has_link: false }))
  for step in steps {
    budget.run(step)
    expect budget.heap.memory_in_use() / copy_size <= budget.copies
    for tracked in budget.objects {
      expect budget.heap.bytes(tracked.object)[0] == tracked.contents.letter
    }
  }
}
