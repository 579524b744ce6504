// Collects heaps whose links or bytes were chosen to collide in core/hashing.stet, which has no
// secret key. None may take much longer than one of the same shape that doesn't collide, or store
// its repeats again.
import cyclemerge { ObjectHeap, Ref }
import ../support/scripts { colliding_text, usual_text }

// Each byte picks one of a heap's first 256 leaves. Chaining `hashing.mix` over eight such links
// gives the same for both words of a row, whichever word each earlier row had. A search found them,
// so a new key needs new words. They guard against core/grouping.stet going back to that hash.
const colliding_words: List<[u64; 2]> = [
  [0xf2ab_c795_e00a_6c99, 0x2fb9_36e1_0286_2af8],
  [0x3b83_bf2d_51bd_48a8, 0x5328_7906_f816_1842],
  [0x8f04_57f5_0b43_458e, 0x877b_9352_c2a0_4406],
  [0x6e0c_2e6e_ae91_6f0e, 0x1db0_ee7d_36be_ef0c],
  [0x9ec7_9782_3155_6747, 0xc7c6_b047_80ae_f3b1],
  [0x667e_efba_c4e7_15f9, 0x53f0_4576_3bf6_8617],
  [0xd2f2_aa8e_a4d3_8ed0, 0x62e4_20bd_36d7_c8a5],
  [0x2cf2_274d_5eb8_3e53, 0x7309_6537_68db_c48d],
  [0xa7a5_6652_7401_25eb, 0x0e96_8074_0746_6aa6],
  [0x0bd5_0e9d_bbbd_98f9, 0x6da0_4188_d3ce_c434],
  [0x0899_abe4_9486_ace7, 0xc5c4_f8d6_e778_8006],
  [0xd8ad_42bc_23de_c78d, 0x569d_2c72_f355_af68],
  [0x0a3f_36b9_bd73_644e, 0xaf1c_2e3b_be31_3715],
  [0x4e92_c769_fa45_9e52, 0xb88a_828b_ab3d_e217],
]

// Adds two values for each choice of words, and a list of them all. Returns how many differ.
fn add_links(edit heap: ObjectHeap, edit roots: List<Ref>, collide: Bool) -> Int {
  flip = u64(not collide)  // Flipping a bit of the words stops them colliding.
  node = heap.define("node", :value)
  leaves = List.filled_by(256, byte => heap.add(node, [u8(byte)]))
  roots.extend(leaves)
  count = 1 << colliding_words.size
  items = List<Ref?>.filled_by(2 * count, choice => {
    var links = List<Ref?>()
    for row, words in colliding_words {
      for byte in (words[(choice >> row) & 1] ^ flip).le_bytes() { links.push(leaves[byte]) }
    }

    heap.add(node, "", links)
  })

  roots.push(heap.add(node, "", items))
  leaves.size + count + 1
}

// Adds each text twice as a leaf, and twice as a node that links to the leaf.
fn add_texts(edit heap: ObjectHeap, edit roots: List<Ref>, collide: Bool) -> Int {
  text = heap.define("text", :value)
  count = 50_000
  for number in 0..2 * count {
    bytes = if collide { colliding_text(number % count) } else { usual_text(number % count) }
    roots.push(heap.add(text, bytes, [heap.add(text, bytes)]))
  }

  2 * count
}

// These texts have just one hash between them.
fn check_stored_once() {
  var heap = ObjectHeap.new(1), roots = List<Ref>()
  _ = add_texts(edit heap, edit roots, collide: true)
  for _ in 0..2 {
    // A leaf, a node and its link take 16 bytes, and a table for guessing leaves takes 128 KB.
    before = heap.memory_in_use()
    added = add_texts(edit heap, edit roots, collide: true)
    if heap.memory_in_use() - before > 16 * added + (128 << 10) { panic("repeats were stored") }
    heap.collect(edit roots)
  }
}

type Choice = texts | links

// The second round meets what the first one's collection remembered.
fn time(chosen: Choice, collide: Bool) -> Duration {
  var heap = ObjectHeap.new(1), roots = List<Ref>()
  start = Clock.monotonic()
  for _ in 0..2 {
    expected = match chosen {
      :texts => add_texts(edit heap, edit roots, collide)
      :links => add_links(edit heap, edit roots, collide)
    }

    heap.collect(edit roots)
    if heap.object_count() != expected { panic("{heap.object_count()} are left, not {expected}") }
  }

  Clock.monotonic() - start
}

fn main() {
  check_stored_once()
  for chosen in Choice.all {
    (usual, colliding) = (time(chosen, collide: false), time(chosen, collide: true))
    Console.print("{chosen}: {colliding} if they collide, and {usual} if not")

    // A pool tries a fixed number of slots for each text, and the machine may be busy.
    if colliding > usual * 20 + 5s {
      panic("colliding {chosen} took {colliding}, and not {usual}")
    }
  }
}
