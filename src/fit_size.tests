fn bytes_of(text: Str) -> Text? { FitSize.read(text).map(size => size.bytes.decimal()) }

expect bytes_of("0") == "0" and bytes_of("007") == "7"
expect bytes_of("1K") == "1024" and bytes_of("2M") == "2097152"
expect bytes_of("3G") == "3221225472" and bytes_of("1T") == "1099511627776"
expect bytes_of("9".repeat(20_000)) == "9".repeat(20_000)

test "a size is only digits, and at most one capital unit" {
  text =
    each("", "K", "1k", "1KK", "1KB", "1P", "1.5G", "1,000", "1_0", "+1", "-1", " 1", "1 K", "1e3")
  expect bytes_of(text) is none
}
