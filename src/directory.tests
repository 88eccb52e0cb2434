test "every rider is found and nobody else is, even if all hashes collide" {
  // With a salt of zeros, every name of up to eight bytes has the same hash.
  salt: Salt = each([0, 0, 0, 0], [0x1234_5678_9abc, 0xfedc_ba98_7654_3210, 77, 99])
  names = List.filled_by(200, n => if n % 5 == 0 { "a, {"long".repeat(10)} {n}" } else { "r{n}" })
  var riders = Directory(salt), all = Labels()
  for at, name in names {
    all.add(name, "adult")
    expect riders.find(name, hash(name, salt)) is none
    riders.add(all, at, hash(name, salt))
  }

  for at, name in names { expect riders.find(name, hash(name, salt)) == at }
}

test "a name has the same hash where it stands in a line" (line: [u8; stride], salt: Salt) {
  for size in 1..=stride {
    expect hash_prefix(line, size, salt) == hash(line[..size], salt)
  }
}
