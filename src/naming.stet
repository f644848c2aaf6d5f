// Which names in the payments are one name that was typed in two ways.

const no_break_space = "\u{a0}"

pub inline fn has_no_break_space(name: [u8]) -> Bool { name.contains(no_break_space) }

// Two names have the same key if they differ only in the capitals A to Z, or in no-break spaces
// around them or in place of spaces.
pub fn key_of(name: [u8]) -> List<u8> { name.replace(no_break_space, " ").trim().lower_ascii() }

expect key_of("\u{a0} De\u{a0}LEÓN\u{a0}") == "de leÓn".bytes
