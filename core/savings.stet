// Counts what a collection saves, for each type.

import unicode
import ./handles { Handle }
import ./measures { Measure }

// The size that an object is counted at, whether or not its contents are stored only once.
pub fn size_of(byte_count: Size, link_count: Size) -> Int { 17 + byte_count + 4 * link_count }

// A number of objects, and the bytes that they're counted at.
pub data Usage { objects: Int = 0, bytes: Int = 0 }

// Each object that the heap had is counted in exactly one of the three.
pub data TypeReport {
  name: Text,
  kept: Usage = Usage {},
  merged: Usage = Usage {},  // Reachable, but replaced by an equal object that was kept.
  unreachable: Usage = Usage {},
}

pub fn TypeReport.saved_bytes(self) -> Int { @merged.bytes + @unreachable.bytes }

pub data Report {
  types: List<TypeReport>,  // A row for every type, in the order that they were defined.
  memory_before: Int,  // The heap's `memory_in_use`, just before the collection and just after it.
  memory_after: Int,
  emptied: List<Handle> = [],  // The handles that it emptied, in the order that they were made.
}

// The sums over all types.
pub fn Report.total(self) -> TypeReport {
  claim result.kept.is_sum_of(@types.map(row => row.kept))
  claim result.merged.is_sum_of(@types.map(row => row.merged))
  claim result.unreachable.is_sum_of(@types.map(row => row.unreachable))

  var total = TypeReport { name: "total" }
  for at, row in @types {
    invariant total.kept.is_sum_of(@types[..at].map(each => each.kept))
    invariant total.merged.is_sum_of(@types[..at].map(each => each.merged))

    total.kept.add(row.kept)
    total.merged.add(row.merged)
    total.unreachable.add(row.unreachable)
  }

  total
}

pub fn Report.saved_bytes(self) -> Int {
  claim result == @types.sum(row => row.merged.bytes + row.unreachable.bytes)

  @total().saved_bytes()
}

// A table, with the largest savings first, and then the memory in use.
Report is Shown {
  fn text(self) -> Text {
    var rows: List<List<Text>> = [
      ["type", "kept", "merged", "unreachable", "bytes kept", "bytes saved"],
    ]
    for row in @types.sorted_by(row => -row.saved_bytes()) { rows.push(row.cells()) }
    rows.push(@total().cells())
    (before, after) = (@memory_before.with_commas(), @memory_after.with_commas())
    unicode.format_table(rows, [:left, :right, :right, :right, :right, :right])
      + "memory in use: {before} bytes before, {after} after\n"
  }
}

fn TypeReport.cells(self) -> List<Text> {
  numbers = [@kept.objects, @merged.objects, @unreachable.objects, @kept.bytes, @saved_bytes()]
  var cells: List<Text> = [@name]
  cells.append(numbers.map(number => number.with_commas()))
  cells
}

spec fn Usage.is_sum_of(self, parts: [Usage]) -> Bool {
  @objects == parts.sum(part => part.objects) and @bytes == parts.sum(part => part.bytes)
}

internal fn Usage.add(edit self, other: Usage) {
  @objects += other.objects
  @bytes += other.bytes
}

// Each list has an item for each type. What's neither kept nor unreachable was merged.
pub fn by_type(
  names: [Text],
  before: [Usage],
  unreachable: [Usage],
  kept: [Usage],
) -> List<TypeReport> {
  proved require before.size == names.size and kept.size == names.size
  claim result.map(row => row.name) == names and result.map(row => row.kept) == kept
  claim every measure: Measure {
    measure.of_types(result.map(row => row.merged))
        + measure.of_types(result.map(row => row.unreachable))
      == measure.of_types(before) - measure.of_types(kept)
  }

  List.filled_by(names.size, i => TypeReport {
    name: names[i],
    kept: kept[i],
    merged: Usage {
      objects: before[i].objects - kept[i].objects - unreachable[i].objects,
      bytes: before[i].bytes - kept[i].bytes - unreachable[i].bytes,
    },
    unreachable: unreachable[i],
  })
}
