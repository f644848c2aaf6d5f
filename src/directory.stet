// Finds an apartment's number from its name. The names stay on their tapes, so this takes a fifth
// of the memory that a Map would.
import ./shelves { ApartmentNumber }

// Each slot has an apartment's number plus one, or 0. At most half of them are in use.
pub type Directory { slots: List<u32>, hashes: List<u32> = [] } where slots.size > 0
  claim used_in(@slots) <= @hashes.size and 2 * @hashes.size <= @slots.size

spec fn used_in(slots: [u32]) -> Int { slots.count(slot => slot != 0) }

pub fn Directory.new() -> Directory { Directory { slots: List.filled(16, 0) } }

// `is_named` says whether an apartment with the same hash has the name that's wanted.
pub inline fn Directory.find(
  self,
  hash: u32,
  is_named: fn(ApartmentNumber) -> Bool,
) -> ApartmentNumber? {
  var slot = Int(hash) & (@slots.size - 1)
  for _ in 0..@slots.size {
    if @slots[slot] == 0 { break }
    number = @slots[slot] - 1
    if @hashes[Int(number)] == hash and is_named(number) { return number }
    slot = after(slot, @slots)
  }

  none
}

pub inline fn Directory.prefetch(self, hash: u32) { @slots.prefetch(Int(hash) & (@slots.size - 1)) }

// Returns the next number, for a name that isn't here yet.
pub fn Directory.add(edit self, hash: u32) -> ApartmentNumber {
  claim @slots.has(result + 1)

  @hashes.push(hash)
  if 2 * @hashes.size > @slots.size {
    @slots = List.filled(2 * @slots.size, 0)
    for number in 0..@hashes.size - 1 {
      invariant used_in(@slots) <= number and @slots.size == 2 * (old @slots).size

      place(edit @slots, @hashes[number], number)
    }
  }

  place(edit @slots, hash, @hashes.size - 1)
  u32(@hashes.size - 1)
}

inline fn place(edit slots: [u32], hash: u32, number: Size) {
  proved require used_in(slots) < slots.size
  claim used_in(slots) <= used_in(old slots) + 1
  claim any slot in slots { slot == number + 1 }

  var slot = Int(hash) & (slots.size - 1)
  for steps in 0..slots.size {
    invariant slots == old slots
      and slot < slots.size
      and steps + steps_to_empty(slots, slot) < slots.size

    if slots[slot] == 0 {
      slots[slot] = u32(number + 1)
      return
    }

    slot = after(slot, slots)
  }
}

inline fn after(slot: Size, slots: [u32]) -> Size {
  if slot + 1 == slots.size { 0 } else { slot + 1 }
}

// There's always an empty slot, which a search reaches before it has gone all the way round.
spec fn steps_to_empty(slots: [u32], slot: Int) -> Int {
  empty = slots.find_where(each => each == 0) else 0
  if slot <= empty { empty - slot } else { empty + slots.size - slot }
}
