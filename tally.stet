// A set that counts how many times each key is in it. Its memory is in proportion to its keys.

import ./room { Room }

pub type Tally<K: Key + Plain> { counts: Map<K, Int>, room: Room }
  claim every _, count in @counts { count > 0 }

pub fn Tally.new() -> Tally<K> {
  claim every key: K { not result.has(key) }

  Tally { counts: Map(), room: Room.new(0) }
}

pub fn Tally.has(self, key: K) -> Bool { @counts.has(key) }

// Returns the number of different keys.
pub fn Tally.size(self) -> Size { @counts.size }

// Puts any keys that a set lacks at its end.
pub fn Tally.add_keys_to(self, edit set: Set<K>) {
  claim every key: K { set.has(key) == ((old set).has(key) or @has(key)) }
  claim old set.size <= set.size
  claim every i in 0..old set.size { set.key_at(i) == (old set).key_at(i) }

  for key, _ in @counts { set.add(key) }
}

// Puts a key in once more, and returns whether it's new.
pub fn Tally.add(edit self, key: K) -> ignorable Bool {
  proved require @count(key) < Int.max_value()
  claim result == not (old self).has(key)
  claim every other: K {
    @count(other) == (old self).count(other) + if other == key { 1 } else { 0 }
  }

  size = @counts.size
  @counts.increment(key)
  @room.grow_to(@counts.size)
  @counts.size > size
}

// Takes a key out once, and returns whether it's gone.
pub fn Tally.remove(edit self, key: K) -> ignorable Bool {
  proved require @has(key)
  claim result == not @has(key)
  claim every other: K {
    @count(other) == (old self).count(other) - if other == key { 1 } else { 0 }
  }

  edit count = @counts[key]
  if count > 1 {
    count -= 1
    return false
  }

  _ = @counts.swap_remove(key)

  // Room for one key is kept, or a key that comes and goes would allocate each time.
  if @room.is_too_large_for(max(@counts.size, 1)) {
    @counts.shrink_to_fit()
    @room = Room.new(@counts.size)
  }

  true
}

pub spec fn Tally.count(self, key: K) -> Int {
  claim result >= 0 and (result > 0) == @has(key)

  @counts.get(key) else 0
}

test "a key stays until it's been removed as often as it was added" {
  var tally = Tally<Int>.new()
  for key in 0..100 { tally.add(key) }
  tally.add(7)
  for key in 0..100 { tally.remove(key) }
  expect tally.counts == Map.of_pairs([(7, 1)]) and not tally.room.is_too_large_for(1)
}
