// Holds rows in as little memory as is quick to read, since none can be printed until all have been
// checked. Most rows take one 32-bit word.
import masks

import ./money { Cents, no_limit }
import ./rules { Month, Rules }

// The tape's owner says what each tag means. `month` may be the one after the last rule year.
pub data Record { tag: Tag, month: Month, amount: Cents }
pub type Tag = Int where 0 <= it < 8

// A word has the tag in its lowest bits, then the month, and the amount's code in all that the
// month leaves. Code 0 is `no_limit`, and the highest says that the next word is the amount.
pub type Format { code_shift: Shift }

// `names` has a line for each name.
pub type Tape {
  pub readonly format: Format,
  pub readonly words: List<u32> = [],
  pub readonly names: List<u8> = [],
}

// The rule years end by 9999-12, so a month has at most 17 bits.
type Shift = Int where 3 <= it <= 20

// The words from `start` to `end` of one tape, and where their names begin. A tape holds one piece
// of a file or one apartment, so these are small.
pub data Run { tape: u32 = 0, start: u32, end: u32, names: u32 = 0 }

pub fn Tape.new(local_rules: Rules) -> Tape {
  claim result.words.is_empty() and result.format.fits(local_rules.month_count())

  Tape { format: Format { code_shift: 3 + local_rules.month_count().bit_width() } }
}

pub inline fn Format.fits(self, month: Month) -> Bool { month < 1 << (@code_shift - 3) }

inline fn Format.highest_code(self) -> u32 { u32.max_value() >> @code_shift }

inline fn code_of(amount: Cents) -> u32 {
  if amount == no_limit { 0 } else { amount + 1 }
}

// Whether the amount has to follow in a word of its own.
pub inline fn Format.is_wide(self, amount: Cents) -> Bool { code_of(amount) >= @highest_code() }

pub inline fn Format.word(self, tag: u32, month: u32, amount: Cents) -> u32 {
  min(code_of(amount), @highest_code()) <<% @code_shift | month <<% 3 | tag
}

// The one or two words that stand for a record.
pub spec fn Format.words_of(self, record: Record) -> [u32] {
  first = @word(u32(record.tag), u32.wrap(record.month), record.amount)
  if @is_wide(record.amount) { [first, record.amount] } else { [first] }
}

pub inline fn Tape.add(edit self, tag: Tag, month: Month, amount: Cents) {
  require @format.fits(month)
  claim @format == old @format
    and @words == old @words + @format.words_of(Record { tag, month, amount })

  @words.push(@format.word(u32(tag), u32(month), amount))
  if @format.is_wide(amount) { @words.push(amount) }
}

// Adds the first `count` of these words, which aren't wide. Copying whole vectors and dropping the
// rest is quicker than copying just those, so there have to be 16 more to spare.
pub inline fn Tape.add_words(edit self, words: [u32], count: Size) {
  claim @format == old @format and @words == old @words + words[..count]

  size = @words.size + count
  for vector in 0..count / 16 + 1 { @words.extend(words[16 * vector..16 * vector + 16]) }

  @words.truncate(size)
}

pub inline fn Tape.add_name(edit self, name: [u8]) {
  @names.extend(name)
  @names.push('\n')
}

// Pads the names, and gives back the room that was left for more.
pub fn Tape.finish(edit self) {
  claim @format == old @format and @words == old @words

  @names.grow_by(name_padding, 0)
  @words.shrink_to_fit()
  @names.shrink_to_fit()
}

// The records of a run that are still to be read.
pub type Records { format: Format, words: [u32] }

// Whether what's left was made by adding just these records, in this order.
pub spec fn Records.are(self, added: [Record]) -> Bool {
  @words == added.flat_map(record => @format.words_of(record))
    and every record in added { @format.fits(record.month) }
}

pub inline fn Tape.records(self, run: Run) -> Records {
  Records { format: @format, words: @words[Int(run.start)..Int(run.end)] }
}

pub Records is Iterator {
  inline fn next(edit self) -> Record? {
    claim result is none or @words.size < old @words.size

    // Records come out as they went in.
    claim every added: List<Record> {
      if (old self).are(added) {
        result == added.first() and (added.is_empty() or @are(added[1..]))
      }
    } by {
      first_record(old self, added)
    }

    word = try @words.first()
    (tag, month, code) = (Int(word & 7), @format.month_in(word), word >> @format.code_shift)
    var amount: Cents = if code == 0 { no_limit } else { code - 1 }
    @words = @words[1..]
    if code == @format.highest_code() {
      amount = @words[0]
      @words = @words[1..]
    }

    Record { tag, month, amount }
  }
}

inline fn Format.month_in(self, word: u32) -> Month {
  Int((word & ((u32(1) << @code_shift) - 1)) >> 3)
}

proof fn unpacks(format: Format, record: Record) {
  require format.fits(record.month)

  spec word = format.word(u32(record.tag), u32(record.month), record.amount)
  claim word & 7 == record.tag and format.month_in(word) == record.month
  claim word >> format.code_shift == min(code_of(record.amount), format.highest_code())
}

proof fn first_record(records: Records, added: [Record]) {
  spec format = records.format
  claim if records.are(added) { records.words.is_empty() == added.is_empty() }
  claim if records.are(added) and added.first() is some(first) {
    word = records.words[0]
    format.words_of(first).is_prefix_of(records.words)
      and Records { format, words: records.words[format.words_of(first).size..] }.are(added[1..])
      and word & 7 == first.tag
      and format.month_in(word) == first.month
      and word >> format.code_shift == min(code_of(first.amount), format.highest_code())
  }

  if records.are(added) and added.first() is some(first) {
    unpacks(format, first)
    prove added == [first] + added[1..]
  }
}

// A name's bytes are followed by others, so that a short one can be loaded as a whole vector.
pub data Name { padded: [u8], size: Size } where size + name_padding <= padded.size

pub const name_padding = 32

pub inline fn Name.bytes(self) -> [u8] { @padded[..@size] }

// A run's names, which are taken in the order that they were added.
pub type Names { rest: [u8] }

// The tape has to be finished.
pub inline fn Tape.names_of(self, run: Run) -> Names { Names { rest: @names[Int(run.names)..] } }

pub inline fn Names.next_name(edit self) -> Name {
  rest = @rest
  front = rest[..name_padding]
  ends = masks.bitmask_x32(k => front[k] == '\n')
  size = if ends != 0 { ends.trailing_zeros() } else { rest.find_or_end('\n') }
  @rest = rest[size + 1..]
  Name { padded: rest, size }
}

pub inline fn Tape.prefetch(self, run: Run) {
  for word in 0..3 { @words.prefetch(Int(run.start) + 16 * word) }
}
