// Finds the partial plans that others make needless. A wide search compares each with thousands, so
// this first compares their holds in a packed form, many at a time.

part of search

// The partial plans that have been kept for one lineup, and their packed holds.
type Peers { partials: List<Partial> = [], packed: List<u64> = [] }
  claim @packed.size == @partials.size
    and every at, each in @partials { @packed[at] == pack(each.holds) }

// How many packed holds are compared at once.
const batch_size = 32

// The highest bit of each byte.
const top_bits: u64 = 0x8080_8080_8080_8080

// Adds a partial plan unless one that's here is as good. Returns whether it did.
fn Peers.admit(edit self, partial: Partial) -> Bool {
  claim never panics
  claim terminates
  claim result == every peer in old @partials { not is_as_good(peer, partial) }
  claim @partials == if result { old @partials + [partial] } else { old @partials }

  own = pack(partial.holds)
  prove every at, peer in @partials {
    if is_as_good(peer, partial) { may_be_as_free(@packed[at], own) }
  } by {
    packing_keeps_order(peer.holds, partial.holds)
  }

  // The latest have the nearest bounds, and are the likeliest to match.
  var end = @packed.size
  while end > 0 {
    decreases end

    start = max(end - batch_size, 0)
    if any_may_be_as_free(@packed[start..end], own) {
      for at in start..end {
        if may_be_as_free(@packed[at], own) and is_as_good(@partials[at], partial) { return false }
      }
    }

    end = start
  }

  @partials.push(partial)
  @packed.push(own)
  true
}

// Compares two partial plans that have the same lineup.
fn is_as_good(a: Partial, b: Partial) -> Bool {
  (every m in 0..max_machines { a.holds[m] <= b.holds[m] }) and a.cost <= b.cost
}

// Gives each hold the low seven bits of a byte. Those that are too long for that all look alike.
fn pack(holds: Holds) -> u64 {
  var packed: u64 = 0
  for m in 0..max_machines { packed |= u64(min(holds[m], 127)) << (8 * m) }
  packed
}

// Whether each of a's bytes is at most b's. A larger one borrows the top bit.
fn may_be_as_free(a: u64, b: u64) -> Bool { (((b | top_bits) -% a) & top_bits) == top_bits }

simd fn any_may_be_as_free(packed: [u64], own: u64) -> Bool {
  claim result == any each in packed { may_be_as_free(each, own) }

  var found: u64 = 0
  for each in packed { found |= u64(may_be_as_free(each, own)) }

  found != 0
}

proof fn packing_keeps_order(a: Holds, b: Holds) {
  require every m in 0..max_machines { a[m] <= b[m] }
  claim may_be_as_free(pack(a), pack(b)) by bits
}
