// Holds rows in as little memory as is quick to read, since none can be printed until all have been
// checked. Most rows take one 32-bit word.
import masks
import ./money { Cents, no_limit }
import ./rules { Month, Rules }

// The tape's owner says what each tag means. `month` may be the one after the last rule year.
pub data Record { tag: Tag, month: Month, amount: Cents }
pub type Tag = Int where 0 <= it < 8

// A word has the tag in its lowest bits, then the month, and the amount's code in all that the
// month leaves. Code 0 is `no_limit`, and the highest says that the next word is the amount.
pub type Format { code_shift: Shift }

// `names` has a line for each name.
pub type Tape {
  pub readonly format: Format,
  pub readonly words: List<u32> = [],
  pub readonly names: List<u8> = [],
}

// The rule years end by 9999-12, so a month has at most 17 bits.
type Shift = Int where 3 <= it <= 20

// The words from `start` to `end` of one tape, and where their names begin. A tape holds one piece
// of a file or one apartment, so these are small.
pub data Run { tape: u32 = 0, start: u32, end: u32, names: u32 = 0 }

pub fn Tape.new(local_rules: Rules) -> Tape {
  Tape { format: Format { code_shift: 3 + local_rules.month_count().bit_width() } }
}

inline fn Format.highest_code(self) -> u32 { u32.max_value() >> @code_shift }

inline fn code_of(amount: Cents) -> u32 {
  if amount == no_limit { 0 } else { amount + 1 }
}

// Whether the amount has to follow in a word of its own.
pub inline fn Format.is_wide(self, amount: Cents) -> Bool { code_of(amount) >= @highest_code() }

pub inline fn Format.word(self, tag: u32, month: u32, amount: Cents) -> u32 {
  min(code_of(amount), @highest_code()) <<% @code_shift | month <<% 3 | tag
}

pub inline fn Tape.add(edit self, tag: Tag, month: Month, amount: Cents) {
  @words.push(@format.word(u32(tag), u32(month), amount))
  if @format.is_wide(amount) { @words.push(amount) }
}

// Adds the first `count` of these words, which aren't wide. Copying whole vectors and dropping the
// rest is quicker than copying just those, so there have to be 16 more to spare.
pub inline fn Tape.add_words(edit self, words: [u32], count: Size) {
  size = @words.size + count
  for at in 0..=count by 16 { @words.extend(words[at..at + 16]) }
  @words.truncate(size)
}

pub inline fn Tape.add_name(edit self, name: [u8]) {
  @names.extend(name)
  @names.push('\n')
}

// Pads the names, and gives back the room that was left for more.
pub fn Tape.finish(edit self) {
  @names.grow_by(name_padding, 0)
  @words.shrink_to_fit()
  @names.shrink_to_fit()
}

pub inline fn Tape.each<E>(self, run: Run, visit: fn(Record) fails E) {
  words = @words[Int(run.start)..Int(run.end)]
  (shift, highest) = (@format.code_shift, @format.highest_code())
  month_mask = (u32(1) << shift) - 1
  var at: Size = 0
  while at < words.size {
    word = words[at]
    code = word >> shift
    var amount: Cents = if code == 0 { no_limit } else { code - 1 }
    if code == highest {
      at += 1
      amount = words[at]
    }

    visit(Record { tag: Int(word & 7), month: Int((word & month_mask) >> 3), amount })
    at += 1
  }
}

// A name's bytes are followed by others, so that a short one can be loaded as a whole vector.
pub data Name { padded: [u8], size: Size } where size + name_padding <= padded.size

pub const name_padding = 32

pub inline fn Name.bytes(self) -> [u8] { @padded[..@size] }

// A run's names, which are taken in the order that they were added.
pub type Names { rest: [u8] }

// The tape has to be finished.
pub inline fn Tape.names_of(self, run: Run) -> Names { Names { rest: @names[Int(run.names)..] } }

pub inline fn Names.next_name(edit self) -> Name {
  rest = @rest
  front = rest[..name_padding]
  ends = masks.bitmask_x32(k => front[k] == '\n')
  size = if ends != 0 { ends.trailing_zeros() } else { rest.find_or_end('\n') }
  @rest = rest[size + 1..]
  Name { padded: rest, size }
}

pub inline fn Tape.prefetch(self, run: Run) {
  for word in 0..3 { @words.prefetch(Int(run.start) + 16 * word) }
}
