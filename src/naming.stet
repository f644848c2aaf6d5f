// Which names in the payments are one name that was typed in two ways. `key_of` is the rule, and
// the rest of this file only applies it more quickly.

const no_break_space = "\u{a0}"

// Two names have the same key if they differ only in the capitals A to Z, or in no-break spaces
// around them or in place of spaces.
pub fn key_of(name: [u8]) -> List<u8> { name.replace(no_break_space, " ").trim().lower_ascii() }

expect key_of("\u{a0} De\u{a0}LEÓN\u{a0}") == "de leÓn".bytes

pub fn are_alike(a: [u8], b: [u8]) -> Bool { key_of(a) == key_of(b) }

// Returns the hash of a name's key, so that one spelling finds another. Making a key is slow, so
// that's skipped where it could only change capitals, as it could in a trimmed cell with no
// no-break space. naming.tests fails if `key_of` comes to change anything else.
pub fn hash_of(name: [u8]) -> u32 {
  if name.contains(no_break_space) { caseless_hash(key_of(name)) } else { caseless_hash(name) }
}

inline fn caseless_hash(name: [u8]) -> u32 {
  lower: u64 = 0x2020_2020_2020_2020  // The only bit in which a capital differs.
  var hash = u64(name.size), at: Size = 0
  while at + 8 < name.size {
    hash = mixed(hash ^ (name.load_le64(at) | lower))
    at += 8
  }

  u32(mixed(mixed(hash ^ (name[at..].load_le64_padded() | lower))) >> 32)
}

inline fn mixed(bits: u64) -> u64 {
  odd: u64 = 0x9e37_79b9_7f4a_7c15
  bits.mul_high(odd) ^ (bits *% odd)
}
