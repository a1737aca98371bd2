test "a range counts from one, includes both ends and may run backward" {
  section = parse_section("[2048:1025,1:4096]") else panic("it's well formed")
  expect section
    == Section { x: Span { first: 2048, last: 1025 }, y: Span { first: 1, last: 4096 } }
  expect section.x.is_backward() and not section.y.is_backward()
  expect (section.x.size(), section.y.size()) == (1024, 4096)
  expect section.has(Pixel { x: each(1025, 2048), y: each(1, 4096) })
  expect not section.has(Pixel { x: each(1024, 2049), y: 1 })
  expect not section.has(Pixel { x: 1025, y: 4097 })
}

test "padding is allowed" {
  expect parse_section(" [   1:  20, 007:3 ] ") == parse_section("[1:20,7:3]")
}

test "anything else is refused" {
  expect parse_section(
    each(
      "",
      "[]",
      "[1:2]",
      "1:2,1:2",
      "[1:2,1:2",
      "[1:2,1:2]]",
      "[1:2,1:2,1:2]",
      "[1,2]",
      "[*,*]",
      "[0:2,1:2]",
      "[1:2,1:0]",
      "[-1:2,1:2]",
      "[+1:2,1:2]",
      "[1:2:1,1:2]",
      "[1.5:2,1:2]",
      "[1 1:2,1:2]",
      "[1:,1:2]",
      "[1:9223372036854775808,1:2]",
    )
  ) is none
}

test "a section reads back as it was written" (section: Section) {
  expect parse_section("{section}") == section
}

test "a pixel is two numbers from 1 up, and nothing else" {
  expect Pixel.read(" 1025, 07 ") == Pixel { x: 1025, y: 7 }
  expect Pixel.read(each("", "1", "1,", "1,0", "-1,1", "1,-1", "1,1,1", "1:1", "[1,1]", "1.5,1"))
    is none
}
