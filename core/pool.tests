import ./entry_table { max_probes }

fn leaf(bytes: [u8]) -> Key { Key { type_index: 0, link_count: 0, bytes } }

type Outline {
  type_index: u32 where it <= 1,
  link_count: u32 where it <= 1,
  size: u8 where it <= 40,
}

test "entries are shared exactly when they're shareable and equal" (
  objects: List<(Outline, State, Bool)>,
) {
  var pool = Pool.new()
  entries = objects.map(((contents, state, starts_as_draft)) => {
    bytes = List.filled(contents.size, u8(0))
    key = Key { type_index: contents.type_index, link_count: contents.link_count, bytes }
    if starts_as_draft and state != :writable {
      pool.freeze(pool.add_own(key, :writable), state)
    } else if state == :shareable {
      pool.share(key)
    } else {
      pool.add_own(key, state)
    }
  })

  for i, (a, state, _) in objects {
    expect pool.bytes_of(entries[i]).size == a.size
      and pool.store.entries[entries[i]].state == state
    for j, (b, other_state, _) in objects[..i] {
      expect (entries[i] == entries[j]) == (a == b and state == :shareable and other_state == state)
    }
  }
}

test "texts that differ in any one byte have their own entries and hashes" {
  var pool = Pool.new(), hashes = Set<u32>()
  for size in 1..=170 {
    var text = List.filled(size, u8('a'))
    original = pool.share(leaf(text))
    for at in 0..size {
      expect pool.store.holds(original, leaf(text))
      text[at] = 'b'
      expect not pool.store.holds(original, leaf(text))
      expect pool.bytes_of(pool.share(leaf(text))) == text
      hashes.add(hashing.of_contents(leaf(text)))
      text[at] = 'a'
    }
  }

  expect hashes.size == 170 * 171 / 2 and pool.count() == 1 + 170 + hashes.size
}

// Texts that all want the same slot of a table of up to 1,024.
fn colliding_texts(count: Size) -> List<Text> {
  var texts = List<Text>(), number = 0
  while texts.size < count {
    number += 1
    if hashing.of_contents(leaf("{number}")) % 1024 == 0 { texts.push("{number}") }
  }

  texts
}

const crowd = colliding_texts(100)

// Each u8 picks a text or an entry.
type Call = share(u8) | freeze_draft(u8) | correct(u8) | add_own | drop(u8) | trim

test "however their hashes collide, equal texts are given one entry" (calls: List<Call>) {
  var pool = Pool.new(), entries = Map<Text, u32>()
  for text in crowd[..80] { entries[text] = pool.share(leaf(text)) }
  for call in calls {
    match call {
      :share(pick) | :freeze_draft(pick) => {
        text = crowd[Int(pick) % crowd.size]
        entry = if call is :share(_) {
          pool.share(leaf(text))
        } else {
          pool.freeze(pool.add_own(leaf(text), :writable), :shareable)
        }

        expect entries.get_or_insert(text, entry) == entry
      }
      :correct(pick) => {
        _ = pool.freeze(pool.reopen(entries.value_at(Int(pick) % entries.size)), :shareable)
      }
      :add_own => _ = pool.add_own(leaf(""), :writable)
      :drop(pick) => if entries.size > 1 {
        entries.swap_remove(copy entries.key_at(Int(pick) % entries.size))
        used = Set.of(entries.values() + [vacant])
        pool.end_corrections()
        numbers = pool.compact(List.filled_by(pool.count(), entry => used.has(u32(entry))))
        for _, edit entry in entries { entry = numbers[entry] }
      }
      :trim => pool.give_room_back()
    }
  }

  for text, entry in entries { expect pool.share(leaf(text)) == entry }
  expect pool.has_true_table(1)
}

test "texts that the table loses are found to repeat, before and after a compaction" {
  // The table is too small for them. The larger one is crowded too.
  var pool = Pool.new(each(16, 256))
  texts = colliding_texts(3 * max_probes)
  entries = texts.map(text => pool.share(leaf(text)))
  expect pool.find_repeats() is none
  again = texts.map(text => pool.share(leaf(text)))
  firsts = try pool.find_repeats()
  expect again != entries and again.map(entry => firsts[entry]) == entries

  numbers =
    pool.compact(List.filled_by(pool.count(), entry => entry != 1 and firsts[entry] == entry))
  later = texts.map(text => pool.share(leaf(text)))
  later_firsts = try pool.find_repeats()
  for i, text in texts {
    expect pool.bytes_of(later[i]) == text.bytes
    if i > 0 { expect later_firsts[later[i]] == numbers[entries[i]] }
  }
}
