// Finds an apartment's number from its name. The names stay on their tapes, so this takes a fifth
// of the memory that a Map would.
import ./shelves { Number }

// Each slot has an apartment's number plus one, or 0. At most half of them are in use.
pub type Directory { slots: List<u32>, hashes: List<u32> = [] } where slots.size > 0

pub fn Directory.new() -> Directory { Directory { slots: List.filled(16, 0) } }

pub fn hash_of(name: [u8]) -> u32 {
  var hash = u64(name.size), at: Size = 0
  while at + 8 < name.size {
    hash = mixed(hash ^ name.load_le64(at))
    at += 8
  }

  u32(mixed(mixed(hash ^ name[at..].load_le64_padded())) >> 32)
}

inline fn mixed(bits: u64) -> u64 {
  odd: u64 = 0x9e37_79b9_7f4a_7c15
  bits.mul_high(odd) ^ (bits *% odd)
}

// `is_named` says whether an apartment with the same hash has the name that's wanted.
pub inline fn Directory.find(self, hash: u32, is_named: fn(Number) -> Bool) -> Number? {
  var slot = Int(hash) & (@slots.size - 1)
  while @slots[slot] != 0 {
    number = @slots[slot] - 1
    if @hashes[Int(number)] == hash and is_named(number) { return number }
    slot = (slot + 1) & (@slots.size - 1)
  }

  none
}

pub inline fn Directory.prefetch(self, hash: u32) { @slots.prefetch(Int(hash) & (@slots.size - 1)) }

// Returns the next number, for a name that isn't here yet.
pub fn Directory.add(edit self, hash: u32) -> Number {
  @hashes.push(hash)
  if 2 * @hashes.size > @slots.size {
    @slots = List.filled(2 * @slots.size, 0)
    for number in 0..@hashes.size - 1 { @place(number) }
  }

  @place(@hashes.size - 1)
  u32(@hashes.size - 1)
}

inline fn Directory.place(edit self, number: Size) {
  var slot = Int(@hashes[number]) & (@slots.size - 1)
  while @slots[slot] != 0 { slot = (slot + 1) & (@slots.size - 1) }
  @slots[slot] = u32(number + 1)
}
