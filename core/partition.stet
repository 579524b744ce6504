// Groups that can be split in time proportional to the members that are picked out, however large
// the rest of the group is.

import ./grouping { Grouping }

// A group's members are side by side in `members`, and those that are picked come first.
type Span { start: u32, picked_end: u32, end: u32 }
type Place { group: u32, position: u32 }

pub type Partition {
  members: List<u32>,
  places: List<Place>,  // Where each object is.
  spans: List<Span>,    // Where each group is.
  touched: List<u32>,   // The groups that have a picked member.
}
  claim every group in @touched { group < @spans.size }
  claim every group, span in @spans {
    span.start <= span.picked_end
      and @touched.count(each => each == group) == Int(span.start < span.picked_end)
  }

// How many groups there would be if each were split as far as it can be.
pub spec fn Partition.most_groups(self) -> Int {
  claim result >= @spans.size

  @spans.sum(span => max(span.end - span.start, 1))
}

pub fn Partition.new(take groups: Grouping) -> Partition {
  var spans = List.filled(groups.count, Span { start: 0, picked_end: 0, end: 0 })
  for group in groups.group_of { spans[group].end += 1 }

  var start: u32 = 0
  for edit span in spans {
    size = span.end
    span = Span { start, picked_end: start, end: start }
    start += size
  }

  var members = List.filled(groups.group_of.size, u32(0)), places = List<Place>()
  places.reserve_exact(members.size)
  for object, group in groups.group_of {
    position = spans[group].end
    spans[group].end += 1
    members[position] = u32(object)
    places.push(Place { group, position })
  }

  Partition { members, places, spans, touched: [] }
}

pub fn Partition.group_count(self) -> Size { @spans.size }

pub fn Partition.members_of(self, group: Int) -> [u32] {
  @members[@spans[group].start..@spans[group].end]
}

// Starts to load what `pick` reads first.
pub fn Partition.prefetch(self, object: u32) { @places.prefetch(object) }

// Picks an object for the next split. It mustn't have been picked since the last one.
pub fn Partition.pick(edit self, object: u32) {
  claim @most_groups() == (old self).most_groups()

  Place { group, position } = @places[object]
  edit span = @spans[group]
  if span.end - span.start == 1 { return }
  if span.picked_end == span.start { @touched.push(group) }

  displaced = @members[span.picked_end]
  @members[position] = displaced
  @places[displaced].position = position
  @members[span.picked_end] = object
  @places[object].position = span.picked_end
  span.picked_end += 1
}

// Splits each group into its picked members and the rest, unless either is empty. The smaller part
// becomes a new group, which takes the next number, and the larger keeps the old number.
pub fn Partition.split(edit self) {
  claim @most_groups() == (old self).most_groups()

  while @touched.pop() is some(group) {
    Span { start, picked_end: middle, end } = @spans[group]
    if middle == end {
      @spans[group].picked_end = start
      continue
    }

    picked = Span { start, picked_end: start, end: middle }
    rest = Span { start: middle, picked_end: middle, end }
    (smaller, larger) = if middle - start <= end - middle { (picked, rest) } else { (rest, picked) }
    new_group = u32(@spans.size)
    for object in @members[smaller.start..smaller.end] { @places[object].group = new_group }
    @spans[group] = larger
    @spans.push(smaller)
  }
}

pub fn Partition.finish(take self) -> Grouping {
  Grouping { group_of: @places.map(place => place.group), count: @spans.size }
}
