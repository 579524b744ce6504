// Counts what a collection saves, for each type.

import unicode
import ./arena { Arena, size_of }

// A number of objects, and the bytes of heap that they take.
pub data Usage { objects: Int = 0, bytes: Int = 0 }

// Each object that the heap had is counted in exactly one of the three.
pub data TypeReport {
  name: Text,
  kept: Usage = Usage {},
  merged: Usage = Usage {},  // Reachable, but replaced by an equal object that was kept.
  unreachable: Usage = Usage {},
}

pub fn TypeReport.saved_bytes(self) -> Int { @merged.bytes + @unreachable.bytes }

// Has a row for every type, in the order that they were defined.
pub data Report { types: List<TypeReport> }

// The sums over all types.
pub fn Report.total(self) -> TypeReport {
  var total = TypeReport { name: "total" }
  for row in @types {
    total.kept.add(row.kept)
    total.merged.add(row.merged)
    total.unreachable.add(row.unreachable)
  }

  total
}

pub fn Report.saved_bytes(self) -> Int { @total().saved_bytes() }

// A table, with the largest savings first.
Report is Shown {
  fn text(self) -> Text {
    var rows: List<List<Text>> = [
      ["type", "kept", "merged", "unreachable", "bytes kept", "bytes saved"],
    ]
    for row in @types.sorted_by(row => -row.saved_bytes()) { rows.push(row.cells()) }
    rows.push(@total().cells())
    unicode.format_table(rows, [:left, :right, :right, :right, :right, :right])
  }
}

fn TypeReport.cells(self) -> List<Text> {
  numbers = [@kept.objects, @merged.objects, @unreachable.objects, @kept.bytes, @saved_bytes()]
  var cells: List<Text> = [@name]
  cells.append(numbers.map(number => number.with_commas()))
  cells
}

fn Usage.add(edit self, other: Usage) {
  @objects += other.objects
  @bytes += other.bytes
}

// Says what compacting the arena by `forwarding` is going to save.
pub fn tally(arena: Arena, type_names: [Text], reached: [Bool], forwarding: [u32]) -> Report {
  var types = type_names.map(name => TypeReport { name }), next_kept = 1
  for object in 1..forwarding.size {
    edit row = types[arena.entry_of(object).type_index]
    usage = Usage {
      objects: 1,
      bytes: size_of(arena.bytes_of(object).size, arena.links_of(object).size),
    }

    if forwarding[object] == next_kept {
      row.kept.add(usage)
      next_kept += 1
    } else if reached[object] {
      row.merged.add(usage)
    } else {
      row.unreachable.add(usage)
    }
  }

  Report { types }
}
