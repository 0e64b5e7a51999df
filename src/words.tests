import random
import ./helpers { parse }
import ./model { random_story, with_short_receives }

// Everything else that Unicode says ends a line, and so an editor may show as one.
const odd_endings: List<Text> = ["\r", "\u{b}", "\u{c}", "\u{85}", "\u{2028}", "\u{2029}"]

// The last is in Windows-1252, where 0x85 is an ellipsis.
const comments: List<List<u8>> = [
  [],
  concat([" #"]),
  concat(["\t# c0: on "]),
  concat([" # Tür\u{2026}"]),
  [' ', '#', ' ', 'T', 0xfc, 'r', 0x85],
]

test "no comment or line ending changes what a file says, unless it's refused" (seed: Int) {
  var rng = random.new(seed)
  text = random_story(edit rng).text()
  lines = text.lines()
  odd_line = rng.below(2 * lines.size)  // Half of the files have none.

  var file = List<u8>()
  for at, line in lines {
    comment = comments[rng.below(comments.size)]
    ending = rng.choice(if at == odd_line { odd_endings } else { ["\n", "\r\n", "\r\r\n"] })
    file.extend(concat([line, comment, ending else panic("there are endings")]))
  }

  description = parse(file) catch e {
    expect e.line == odd_line + 1
    return
  }

  expect description == parse(text)
}

test "a file with any stretch of it blanked out is refused where that begins" (seed: Int) {
  var rng = random.new(seed), file = List<u8>()
  for line in random_story(edit rng).text().lines() {
    if rng.chance(0.2) { file.extend("# the next cycle\n") }
    file.extend(concat([line, comments[rng.below(comments.size)], "\n"]))
  }

  start = rng.below(file.size)
  end = min(start + rng.between(1, if rng.chance(0.5) { 3 } else { 100 }), file.size)
  blank = each(u8(0), u8(255))
  for at in start..end { file[at] = blank }

  expect mistake_in(file)?.0 == file[..start].count(byte => byte == '\n') + 1
}

test "a `#` that's put inside any line, touching a word, gets that line refused" (seed: Int) {
  var rng = random.new(seed)
  story = random_story(edit rng, rng.between(0, 3))
  text = story.text("hazard h: {story.watches.map(watch => watch.text()).join(", ")}\n")
  var lines = with_short_receives(text.lines(), edit rng)
  at = rng.below(lines.size)
  position = rng.between(1, lines[at].size)
  lines[at].insert(position, each("#", "#2", " #2", "##", " ## "))

  expect mistake_in(lines.join("\n"))?.0 == at + 1
}

expect mistake_in([0xff]) == (1, :not_utf8)
expect mistake_in("watch a \u{1b}[2J") == (1, :control_character)
expect mistake_in([0xff, 0xfe, '\r', 0, '\n', 0]) == (1, :not_utf8)  // UTF-16, with CR LF.
expect mistake_in("watch a x\rwatch b x") == (1, :odd_line_break)
expect mistake_in("watch a x # \u{0}") == (1, :damaged)
expect mistake_in(concat(["watch a x\n#", [0xff]])) == (2, :damaged)
expect mistake_in(concat(["watch a x\n#", [0x01, 0xfe]])) is none

expect mistake_in("watch a x{each("#", "# y", " #y", " #\u{c}", "\u{a0}# y")}")
  == (1, :misplaced_hash)

expect mistake_in("watch a x\u{c}# y") == (1, :odd_line_break)
expect mistake_in("watch a x\nrelay b\na: send go#2 to b") == (3, :misplaced_hash)
expect mistake_in("watch a x\n\u{c}#y") == (2, :misplaced_hash)
expect mistake_in(concat(["watch a x\n \t##T", [0xfc], "r"])) is none

test "a line with several faults is refused for the first that's checked" {
  var line = concat(["watch a x#", [0]])
  expect mistake_in(line) == (1, :damaged)
  line = concat(["\u{1b}", line])
  expect mistake_in(line) == (1, :control_character)
  line = concat([line, "\rx"])
  expect mistake_in(line) == (1, :odd_line_break)
  line = concat([[0xfc], line])
  expect mistake_in(line) == (1, :not_utf8)
}

expect each(Mistake.not_utf8, Mistake.control_character).message
  == "this isn't UTF-8 text, or has a control character"
