import ./fixtures { mistake_in, on_line, one_strip, room_of }

test "a name has to be new and printable, and is declared above the lines that use it" {
  cases: List<(Text, Problem)> = [
    ("transfer a 15A from A B", :name_taken("a")),
    ("breaker a 20A from B", :name_taken("a")),
    ("device B 1A on a", :name_taken("B")),
    ("device s\u{1b}[2J 1A on a", :unprintable_name),
    ("device s\u{7f} 1A on a", :unprintable_name),
    ("transfer t 15A from a t", :unknown_source("t")),
    ("breaker b 20A from b", :unknown_source("b")),
    ("device s 1A on a b", :unknown_source("b")),
  ]
  for (line, problem) in cases { expect mistake_in(one_strip + line) == on_line(4, problem) }
}

test "a device can't be listed twice, or supply anything" {
  file = one_strip + "device s 1A on a\n"
  expect mistake_in(file + "device s 1A on a") == on_line(5, :name_taken("s"))
  expect mistake_in(
    file + each("device t 1A on s", "breaker t 1A from s", "transfer t 1A from a s")
  ) == on_line(5, :unknown_source("s"))
}

// Each range has its first and last code point.
const invisible_ranges: List<(u32, u32)> = [
  (0xa0, 0xa0),
  (0xad, 0xad),
  (0x2000, 0x200f),
  (0x202f, 0x202f),
  (0x205f, 0x206f),
  (0x3000, 0x3000),
  (0xfeff, 0xfeff),
]

fn char_of(code: u32) -> Char { Char.of(code) else panic("not a character") }

// Returns a line for each place where a name is declared or used.
fn lines_that_name(name: Str) -> List<Text> {
  [
    "breaker {name} 1A from a",
    "breaker b 1A from {name}",
    "transfer {name} 1A from a B",
    "transfer t 1A from {name} B",
    "transfer t 1A from B {name}",
    "device {name} 1A on a",
    "device t 1A on {name}",
    "device t 1A on {name} a",
    "device t 1A on a {name}",
    "accept {name} up to a",
    "accept s up to {name}",
  ]
}

test "an invisible character is a mistake anywhere in any name, but not in a comment" {
  file = one_strip + "device s 1A on a\n"
  (first, last) = each(invisible_ranges)
  for code in first..=last {
    char = char_of(code)
    for (before, after) in [("", "a"), ("a", ""), ("ü", "1"), ("", "")] {
      name = "{before}{char}{after}"
      problem: Problem = :invisible_char("{before}<U+{code.hex(4).upper_ascii()}>{after}")
      for line in lines_that_name(name) { expect mistake_in(file + line) == on_line(5, problem) }
      expect mistake_in("feeds {name} B") == on_line(1, problem)
      expect mistake_in("feeds A {name}") == on_line(1, problem)
    }

    expect room_of("#{char}\n{file.replace("\n", " # a{char}\n")}") == room_of(file)
  }
}

test "the characters next to the invisible ones are allowed, unless they're controls" {
  (first, last) = each(invisible_ranges)
  code = each(first - 1, last + 1)
  mistake = mistake_in("{one_strip}breaker a{char_of(code)} 1A from a")
  if code is 0x9f | 0x202e {
    expect mistake == on_line(4, :unprintable_name)
  } else {
    expect mistake is none
  }
}

test "names that only look alike are different names" {
  names = ["\u{430}", "\u{e4}", "a\u{308}"]
  expect room_of(one_strip + names.map(name => "breaker {name} 1A from a").join("\n")).nodes.size
    == 6
}
