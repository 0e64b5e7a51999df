// These tests read a printed report as an engineer would, and check it against the cell's file.
import random
import ./helpers { parse, run_first_hazard }
import ./model { Story, random_story }
import ./network { Faults }
import ./simulation { Cuts }

const digits = ascii_set("0123456789")

// Returns the numbers in a line. A story's controllers are named c0, c1 and so on.
fn numbers_in(line: Str) -> List<Int> {
  line.split_in(ascii_set_where(c => not digits.has(c))).filter_map(word => word.to_int())
}

// Returns the lines of a story's full report, apart from the last one's counts.
fn report_on(story: Story, faults: Faults, cuts: Cuts = Map()) -> List<Text> {
  description = parse(story.text())
  simulation = run_first_hazard(description, faults, cuts)
  report = Report { cell: description.cell, simulation }.in_full()
  report.cut_text("Token: ").0.lines().map(line => copy line)
}

// Checks that a condition's nth `on` or `off` is on this line.
fn expect_switch(story: Story, file: [Str], line: Int, seat: Size, word: Str, nth: Int) {
  expect file[line - 1] == story.switch_line(story.watches[seat], word)
  expect file[..line].count(earlier => earlier == file[line - 1]) == nth
}

// Returns the position of the condition whose interval this text begins by naming.
fn seat_in(story: Story, text: Str) -> Size {
  story.watches.find_where(watch => text.trim().starts_with("{watch.text()} #"))
    else panic("not an interval: {text}")
}

// The claim that one interval ended before another began. Intervals are numbered from 1.
data Reason { seat: Size, nth: Int, later_seat: Size, later_nth: Int }

// Checks a reason's first line, and that the messages below it lead from the end to the beginning.
fn check_reason(story: Story, file: [Str], lines: [Text]) -> Reason {
  [controller, nth, on, off, later_controller, later_nth, later_on, ..] =
    numbers_in(lines[0]) else panic("not a reason: {lines[0]}")
  (earlier, some(later)) = lines[0].cut_text("ended before") else panic("not a reason: {lines[0]}")
  seat = seat_in(story, earlier)
  later_seat = seat_in(story, later)
  expect_switch(story, file, on, seat, "on", nth)
  expect_switch(story, file, off, seat, "off", nth)
  expect_switch(story, file, later_on, later_seat, "on", later_nth)

  is_local = controller == later_controller
  expect later.ends_with(if is_local { ") began, on the same controller." } else { ") began:" })
  expect lines[1].contains(" -> ") != is_local

  var hearer = controller, heard_at = off
  for line in lines[1..] {
    if not line.contains(" -> ") { break }
    [from, to, label, sent, received] = numbers_in(line) else panic("not a message: {line}")
    expect file[sent - 1] == "c{from}: send m{label} to c{to}"
    expect file[received - 1] == "c{to}: receive m{label} from c{from}"
    expect from == hearer and sent > heard_at
    hearer = to
    heard_at = received
  }

  expect hearer == later_controller and heard_at < later_on
  Reason { seat, nth, later_seat, later_nth }
}

// Returns every way to choose one interval of each condition.
fn combinations(story: Story) -> List<List<Int>> {
  var all: List<List<Int>> = [[]]
  for watch in story.watches {
    count = story.interval_count(watch)
    all = all.flat_map(start => List.filled_by(count, index => start + [index + 1]))
  }

  all
}

test "an all clear's messages are in the file, and rule out every combination" {
  var rng = random.new(3), long_arguments = 0
  extras = each(0, 1, 2)
  for seed in 0..2000 {
    story = random_story(edit rng, extras)
    lines = report_on(story, Faults { seed, loss: 30, duplicates: 30 })
    if not lines[0].starts_with("ALL CLEAR") { continue }

    source = story.text()
    var reasons = List<Reason>()
    for at, line in lines {
      if line.contains("ended before") {
        reasons.push(check_reason(story, source.lines(), lines[at..]))
      }
    }

    for chosen in combinations(story) {
      expect reasons.any(reason => {
        chosen[reason.seat] == reason.nth and chosen[reason.later_seat] >= reason.later_nth
      })
    }

    if reasons.size >= 3 { long_arguments += 1 }
  }

  expect long_arguments >= 20
}

test "an overlap's pauses can be reached, and are inside the intervals that it names" {
  var rng = random.new(4), overlaps = 0
  extras = each(0, 1, 2)
  for seed in 0..2000 {
    var story = random_story(edit rng, extras)
    if seed >= 1000 { story = story.with_stray_message(edit rng) }
    lines = report_on(story, Faults { seed, loss: 30, duplicates: 30 })
    if not lines[0].starts_with("POSSIBLE OVERLAP") { continue }

    overlaps += 1
    source = story.text()
    file = source.lines()
    var state = List<Size>()
    for controller, line in lines[story.watches.size + 2..] {
      pause = numbers_in(line).get(1) else 0
      done = file[..pause].filter(event => event.starts_with("c{controller}: "))
      state.push(done.size)
      for seat, watch in story.watches {
        if watch.controller != controller { continue }
        expect seat_in(story, lines[seat + 1]) == seat
        [_, nth, on, ..] = numbers_in(lines[seat + 1]) else panic("not an interval")
        expect_switch(story, file, on, seat, "on", nth)
        expect on <= pause and not file[on..pause].has(story.switch_line(watch, "off"))
      }
    }

    expect story.states().has(state)
  }

  expect overlaps >= 100
}

// Returns the line that a controller's step is on, in a story's text.
fn line_of(story: Story, controller: Size, step: Size) -> Int {
  var lines = List<Int>()
  for at, line in story.text().lines() {
    if line.starts_with("c{controller}: ") { lines.push(at + 1) }
  }

  lines[step]
}

test "an undecided report names each missing history, and why it's missing" {
  var rng = random.new(5), reasons_seen = Map<Text, Int>()
  for seed in 0..3000 {
    var story = random_story(edit rng), cuts = Map<Size, Size>()
    if rng.chance(0.7) { story = story.with_one_label() }
    shortened = rng.below(story.steps.size)
    story.steps[shortened].truncate(rng.between(0, story.steps[shortened].size))
    story.has_end[shortened] = false
    if rng.chance(0.5) { cuts[rng.below(story.steps.size)] = rng.below(6) }

    lines = report_on(story, Faults { seed, loss: 30 }, cuts)
    if not lines[0].starts_with("UNDECIDED") { continue }

    furthest = story.furthest()
    var expected = List<Text>()
    for number, steps in story.steps {
      done = furthest[number]
      record_count = done + Int(done == steps.size and story.has_end[number])
      if cuts.get(number) is some(cut) and cut < record_count {
        expected.push("  c{number}'s history was cut after {cut.with_noun("event", "events")}")
        reasons_seen.increment("cut")
      } else if steps.get(done) is some(:receive(from, label, _)) {
        sent = story.steps[from][..furthest[from]].count(step => step == :send(number, label))
        reason = match sent {
          0 => "never sent m{label} to c{number}"
          1 => "sent m{label} to c{number} only once"
          else => "sent m{label} to c{number} only {sent} times"
        }

        line = line_of(story, number, done)
        expected.push("  c{number}'s history stops at line {line}, as c{from} {reason}")
        reasons_seen.increment("stopped after {min(sent, 2)}")
      } else if not story.has_end[number] {
        expected.push("  c{number}'s history has no end")
        reasons_seen.increment("no end")
      }
    }

    expect lines[1..].join("\n") == expected.join("\n")
  }

  expect reasons_seen.size == 5 and reasons_seen.all((_, count) => count >= 50)
}
