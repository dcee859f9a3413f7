test "lists just the repeats, each with the part where it comes again" (parts: List<List<u8>>) {
  prints = parts.first_items(5).map(part => part.first_items(40).map(name => of("B{name}")))
  packed = prints.map(part => Fingerprints(part))
  found = repeats(packed)
  var seen = Set<Fingerprint>()
  for number, part in prints {
    expect packed[number].has_any(seen) == part.any(print => seen.has(print))
    var again = List<Fingerprint>()
    for print in part {
      if seen.has(print) { again.push(print) }
      seen.add(print)
    }

    expect found[number].sorted() == again.sorted()
  }
}

test "a repeat is found among fingerprints that all want the last slot" {
  last = (1 << stored_bits) - 1
  expect repeats([Fingerprints([last, last - 1, last - 2]), Fingerprints([last - 3, last])])
    == [[], [last]]
}

test "every byte of a name counts" {
  var name = List.filled(each(1..26), u8('a'))
  before = of(name)
  name[each(0..name.size)] = 'b'
  expect of(name) != before
}

test "numbered names have different fingerprints" {
  prints = List.filled_by(50_000, i => of("EA{(i / 50).zero_pad(6)}-{i % 50}"))
  expect Set.of(prints).size == prints.size
}
