import ./naming { hash_of }

test "names are numbered as a Map would number them, even when hashes collide" (
  names: List<Text>,
  hash_mask: u8,
) {
  var directory = Directory(), added = List<Text>(), model = Map<Text, Int>()
  for name in names + List.filled_by(40, n => "{n % 30} Elm St") {
    hash = hash_of(name) & u32(hash_mask)
    found = directory.find(hash, number => added[Int(number)] == name)
    if found is none { added.push(name) }
    next = model.size
    expect Int(found else directory.add(hash)) == model.get_or_insert(name, next)
  }
}
