import random
import ./samples

test "names are numbered as a Map would number them, even when hashes collide" (
  names: List<Text>,
  hash_mask: u8,
) {
  var directory = Directory(), added = List<Text>(), model = Map<Text, Int>()
  for name in names + List.filled_by(40, n => "{n % 30} Elm St") {
    hash = hash_of(name) & u32(hash_mask)
    found = directory.find(hash, number => added[Int(number)] == name)
    if found is none { added.push(name) }
    next = model.size
    expect Int(found else directory.add(hash)) == model.get_or_insert(name, next)
  }
}

test "a name has the same hash however it's retyped" (text: Text, seed: u64) {
  var rng = random.new(seed)
  name = each(text.trim(), "120 Martin Luther King Blvd #4B")
  expect hash_of(samples.retyped(edit rng, name)) == hash_of(name)
}
