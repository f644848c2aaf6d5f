import random
import ./samples

test "a name has the same hash however it's retyped" (text: Text, seed: u64) {
  var rng = random.new(seed)
  name = each(text.trim(), "120 Martin Luther King Blvd #4B")
  expect hash_of(samples.retyped(edit rng, name)) == hash_of(name)
}

test "skipping the key doesn't change a name's hash" (text: Text) {
  name = text.trim()
  expect hash_of(name) == caseless_hash(key_of(name))
}

test "nor does it for any one character, wherever that is in the name" {
  for code in 0..0x3100 {
    c = Char.of(u32(code)) else continue
    for text in ["{c}a", "a{c}{c}b", "Garfield{c}"] {
      expect hash_of(text.trim()) == caseless_hash(key_of(text.trim()))
    }
  }
}
