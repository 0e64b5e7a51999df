import random
import ./helpers { hazard_of, parse }
import ./model { Step, Story, random_story }

test "watched controllers come before relays, however they're declared" {
  description = parse("relay plc\nwatch clamp  wide open # a comment\n\nwatch arm moving\nplc: end")
  cell = description.cell
  expect description.hazards == [Hazard { ..hazard_of([0, 1]), name: "all" }]
  expect cell.scripts == [
    Script { name: "clamp", conditions: ["wide open"] },
    Script { name: "arm", conditions: ["moving"] },
    Script { name: "plc", has_end: true },
  ]
  expect cell.find("plc") == 2 and cell.find("press") is none
}

test "a controller's conditions switch separately, and `all` has them in the order declared" {
  description = parse("""
    relay plc
    watch arm moving
    watch door open
    watch arm very hot
    arm: on very  hot
    arm: on moving
    arm: off very hot
    door: on open
    door: off
    """)
  scripts = description.cell.scripts
  expect scripts.map(script => script.conditions) == [["moving", "very hot"], ["open"], []]
  expect scripts.map(script => script.events.map(event => event.action))
    == [[:on(1), :on(0), :off(1)], [:on(0), :off(0)], []]
  expect description.hazards[0].conditions.map(each => (each.controller, each.number))
    == [(0, 0), (1, 0), (0, 1)]
}

// Returns a story's lines with its declarations in any order, and its controllers' events mixed.
fn shuffled_lines(story: Story, edit rng: random.Rng) -> List<Text> {
  text = story.text()
  var lines = text.lines()[..story.steps.size].map(line => copy line)
  rng.shuffle(edit lines)

  var rest = text.lines()[story.steps.size..].map(line => copy line)
  while rng.choice(rest) is some(line) {
    speaker = "{line.cut(':').0}:"
    lines.push(
      rest.remove(rest.find_where(each => each.starts_with(speaker)) else panic("it's there"))
    )
  }

  lines
}

// The proofs start from a Cell, so this is what ties them to the file.
test "a file is read as it was written, however its lines are mixed" (seed: Int) {
  var rng = random.new(seed)
  story = random_story(edit rng).with_one_label()
  lines = shuffled_lines(story, edit rng)
  description = parse(lines.join("\n"))
  cell = description.cell
  watched_count = description.hazards[0].conditions.size
  expect watched_count == story.watched_count and cell.scripts.size == story.steps.size

  // The story's number for each of the cell's controllers.
  numbers = cell.scripts.map(script => Size(script.name[1..].to_int() else panic("not a name")))
  for position, script in cell.scripts {
    expect (position < watched_count) == (numbers[position] < story.watched_count)
    expect script.has_end
    expect script.events.map(event => lines[event.line - 1])
      == lines.filter(line => line.starts_with("{script.name}:") and not line.ends_with("end"))

    steps = script.events.map(event => match event.action {
      :on(number) => Step.on(number)
      :off(number) => Step.off(number)
      :send(message) => Step.send(numbers[message.route.to], 0)
      :receive(message) => {
        at = cell.scripts[message.route.from].events.find_where(
          sent => sent.action == :send(message)
        )
        Step.receive(numbers[message.route.from], 0, at else panic("every message is sent"))
      }
    })

    expect steps == story.steps[numbers[position]]
  }
}

fn mistake_in(text: [u8]) -> (Int, Mistake)? {
  _ = parse(text) catch e { return (e.line, e.mistake) }
  none
}

expect mistake_in("") == (1, :nothing_watched)
expect mistake_in("relay a\na: end") == (2, :nothing_watched)
expect mistake_in("watch a") == (1, :bad_line)
expect mistake_in("watch a x\na on") == (2, :bad_line)
expect mistake_in("watch a x\na: send go") == (2, :bad_event)
expect mistake_in("watch a: x") == (1, :bad_name)
expect mistake_in("watch a x\nrelay a") == (2, :watched_relay)
expect mistake_in("relay a\nwatch a x") == (2, :watched_relay)
expect mistake_in("relay a\nrelay a") == (2, :declared_twice)
expect mistake_in("watch a x y\nwatch a x\nwatch a x  y") == (3, :condition_twice)
expect mistake_in("watch a x\na: on\nwatch a y") == (3, :condition_late)
expect mistake_in("watch a x\nwatch b y\na: on y") == (3, :unknown_condition)
expect mistake_in("watch a x y\na: on x") == (2, :unknown_condition)
expect mistake_in("watch a x\nwatch a y\na: on") == (3, :unnamed_condition)
expect mistake_in("watch a x\nwatch a y\na: on x\na: off") == (4, :unnamed_condition)
expect mistake_in("watch a x\nwatch a y\na: on x\na: off y") == (4, :already_off)
expect mistake_in("watch a x\na: on x\na: on") == (3, :already_on)
expect mistake_in("watch a x\na: end\nwatch b x") == (3, :declared_late)
expect mistake_in("watch a x\nb: on") == (2, :unknown_controller)
expect mistake_in("watch a x\na: receive go from b") == (2, :unknown_controller)
expect mistake_in("relay b\nwatch a x\nb: on") == (3, :relay_has_condition)
expect mistake_in("watch a x\na: on\na: on") == (3, :already_on)
expect mistake_in("watch a x\na: on\na: off\na: off") == (4, :already_off)
expect mistake_in("watch a x\na: send go to a") == (2, :message_to_self)
expect mistake_in("watch a x\na: receive go from a\na: jump") == (2, :message_to_self)
expect mistake_in("watch a x\na: end\na: on") == (3, :after_end)

const watches = "watch a x\nwatch a y z\nrelay b\n"

expect mistake_in(watches + "hazard h a x") == (4, :bad_hazard)
expect mistake_in(watches + "hazard : a x") == (4, :bad_hazard)
expect mistake_in(watches + "hazard h: a") == (4, :bad_hazard)
expect mistake_in(watches + "hazard h: a x,") == (4, :bad_hazard)
expect mistake_in(watches + "hazard h: a x, , a y z") == (4, :bad_hazard)
expect mistake_in(watches + "hazard h=1: a x") == (4, :bad_name)
expect mistake_in(watches + "hazard h:: a x") == (4, :bad_name)
expect mistake_in(watches + "hazard h: # a x") == (4, :empty_hazard)
expect mistake_in(watches + "hazard h: a x\nhazard h: a y z") == (5, :hazard_twice)
expect mistake_in(watches + "b: end\nhazard h: a x") == (5, :hazard_late)
expect mistake_in(watches + "hazard h: a y z, a x, a y  z") == (4, :listed_twice)
expect mistake_in(watches + "hazard h: a y") == (4, :unknown_condition)
expect mistake_in(watches + "hazard h: a x a y z") == (4, :unknown_condition)
expect mistake_in(watches + "hazard h: b x") == (4, :unknown_condition)
expect mistake_in(watches + "hazard h: a w\nwatch a w") == (4, :unknown_condition)
expect mistake_in(watches + "hazard h: c x") == (4, :unknown_controller)

test "a hazard keeps its conditions in its own order, whatever is declared after it" {
  description = parse(watches + "hazard b: a y  z,a x\nwatch c x\nhazard all: c x , a x # a y z")
  expect description.hazards.map(hazard => hazard.name) == ["b", "all"]
  expect description.hazards.map(
    hazard => hazard.conditions.map(each => (each.controller, each.number))
  ) == [[(0, 1), (0, 0)], [(1, 0), (0, 0)]]
}

test "a file without hazard lines may still use a comma, or the word hazard, in a name" {
  description = parse("watch hazard lit, blinking\nhazard: on\nhazard: off lit, blinking")
  expect description.cell.scripts[0].events.size == 2 and not description.has_hazard_lines
}
