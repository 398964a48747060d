import ./fixtures { mistake_in, on_line, one_strip, room_of }

test "a byte-order mark, CR LF and tabs make no difference" {
  expect room_of("\u{feff}" + one_strip.replace("\n", "\r\n").replace(" ", "\t"))
    == room_of(one_strip)
}

test "a stray CR or a page break makes no difference at either end of a line" {
  expect room_of(one_strip.replace("\n", each("\r\r\n", "\n\r", "\n\u{c}"))) == room_of(one_strip)
}

test "a comment can't swallow a device that an editor shows on the next line" {
  line_break = each("\r", "\u{b}", "\u{c}", "\u{85}", "\u{2028}", "\u{2029}")
  before = each("# Rack 2", "device web 1A on a a # new", "# Rack 2\u{a0}")
  expect mistake_in("{one_strip}{before}{line_break}device gpu 99A on a a\n")
    == on_line(4, :stray_line_break)
}

test "a line has to be UTF-8" {
  expect mistake_in(concat([one_strip, [0xff]])) == on_line(4, :not_utf8)
}
