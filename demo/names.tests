import system { FakeLog, FakeStdout }

test "a link leads to the name, after each collection" {
  var stdout = FakeStdout.new()
  code = with Console = edit stdout, Log = FakeLog.new() { main() }
  expect code == 0
  expect stdout.out.utf8_lossy() == "The card is for Bob.\nThe card is for Bob.\n"
}

// Each u8 picks one of the desks that are in use.
type Step = add | name(u8, u8) | drop(u8) | collect

// All the desks read the same, and the plain version has each one's name beside it.
test "each object has the name that it was last given, and lost ones leave nothing" (
  steps: List<Step>,
) {
  var heap = ObjectHeap.new(1), names = Names {}, desks = List<Ref>(), plain = List<Text?>()
  desk = heap.define("desk", :identity)
  for step in [Step.add] + steps + [Step.collect] {
    match step {
      :add => {
        desks.push(heap.add(desk, "Desk"))
        plain.push(none)
      }
      :name(pick, number) => {
        names.set(edit heap, desks[Int(pick) % desks.size], "{number}")
        plain[Int(pick) % desks.size] = "{number}"
      }
      :drop(pick) => if desks.size > 1 {
        plain.remove(Int(pick) % desks.size)
        desks.remove(Int(pick) % desks.size)
      }
      :collect => {
        heap.collect(edit desks)
        names.renew(edit heap)
      }
    }

    for i, object in desks { expect names.get(object) == plain[i] }
  }

  named_count = plain.count(name => name is not none)
  expect heap.object_count() == desks.size
  expect names.by_ref.size == named_count and heap.handle_count() <= named_count
}
