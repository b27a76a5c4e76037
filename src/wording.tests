import ./samples { bulk }

expect short_name("/lib", "/lib") == "."
expect short_name("/lib", "/lib/a/b") == "a/b"
expect short_name("/lib", "/library/a") == "/library/a"
expect short_name("/", "/a") == "a"

expect escaped("Žižek & co") == "Žižek & co"
expect escaped("a\nb") == `a\x0ab`
expect escaped(`a\x0ab`) == `a\\x0ab`
expect escaped(system.decode_file_name([0x61, 0xff, 0x1b])) == `a\xff\x1b`

expect in_words(bulk(0, 0)) == "0 files, 0 bytes"
expect in_words(bulk(1, 1)) == "1 file, 1 byte"
expect in_words(bulk(1000, 2048)) == "1,000 files, 2,048 bytes (2.0 KiB)"

test "commas go where they would in an Int" (number: Size) {
  expect with_commas(Nat.from_u64(u64(number))) == number.with_commas()
}

test "no name can put a control character on the screen" (name: List<u8>) {
  expect escaped(system.decode_file_name(name)).chars.all(char => not char.is_unsafe_to_print())
}

test "a huge number is shown in full, without widening the other rows" {
  huge = "9".repeat(40)
  rows = ["files", "7", huge].map(number => Row { numbers: [number], name: "x" })
  expect aligned(rows) == ["files  x", "    7  x", "{huge}  x"]
}
