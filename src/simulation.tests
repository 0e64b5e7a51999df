import random
import ./helpers { hazard_of, parse, run_first_hazard }
import ./model { Story, earliest, random_story }

fn random_faults(edit rng: random.Rng) -> Faults {
  Faults { seed: rng.below(1 << 32), loss: rng.below(4) * 30, duplicates: rng.below(3) * 50 }
}

fn hazard_outcome(cell: Cell, hazard: Hazard, faults: Faults, cuts: Cuts = Map()) -> Outcome {
  run(cell, hazard, faults, cuts, _ => {}).outcome()
}

fn outcome_of(story: Story, faults: Faults, cuts: Cuts) -> Outcome {
  simulation = run_first_hazard(parse(story.text()), faults, cuts)
  expect simulation.monitors.count(monitor => monitor.custody is not :elsewhere) == 1
  simulation.outcome()
}

test "complete histories give the earliest overlap or an all clear, whatever the network does" {
  var rng = random.new(1), late_overlaps = 0, hard_all_clears = 0
  extras = each(0, 1, 2)
  for _ in 0..1500 {
    story = random_story(edit rng, extras)
    overlaps = story.overlaps(Map())
    outcome = outcome_of(story, random_faults(edit rng), Map())
    if earliest(overlaps) is some(indexes) {
      expect outcome == :decided(:overlap(indexes)) and overlaps.has(indexes)
      if indexes.sum() >= 2 { late_overlaps += 1 }
    } else {
      expect outcome is :decided(:all_clear(_))
      if story.watches.all(watch => story.interval_count(watch) > 0) { hard_all_clears += 1 }
    }
  }

  // The stories have to reach the cases in which intervals are discarded.
  expect late_overlaps >= 50 and hard_all_clears >= 50
}

test "messages that share a label are told apart, even when they overtake each other" (seed: Int) {
  var rng = random.new(seed)
  for _ in 0..10 {
    story = random_story(edit rng).with_one_label()
    outcome = outcome_of(story, random_faults(edit rng), Map())
    if earliest(story.overlaps(Map())) is some(indexes) {
      expect outcome == :decided(:overlap(indexes))
    } else {
      expect outcome is :decided(:all_clear(_))
    }
  }
}

test "with history missing, it finds what the records show, and is otherwise undecided" {
  var rng = random.new(2), hidden_overlaps = 0, hidden_all_clears = 0
  extras = each(0, 1, 2)
  for _ in 0..1500 * (1 + 2 * extras) {  // Overlaps are rarer among more conditions.
    var story = random_story(edit rng, extras), cuts = Cuts()
    for _ in 0..rng.between(1, 2) {
      number = rng.below(story.steps.size)
      match rng.below(3) {
        0 => story.has_end[number] = false
        1 => cuts[number] = rng.between(0, story.steps[number].size)
        else => {
          // Others may now wait for a message that's never sent.
          story.steps[number].truncate(rng.between(0, story.steps[number].size))
          story.has_end[number] = false
        }
      }
    }

    outcome = outcome_of(story, random_faults(edit rng), cuts)
    real_overlaps = story.overlaps(Map())
    if earliest(story.overlaps(cuts)) is some(indexes) {
      expect outcome == :decided(:overlap(indexes)) and earliest(real_overlaps) == indexes
    } else {
      expect outcome is :waiting(_)
      if real_overlaps.is_empty() { hidden_all_clears += 1 } else { hidden_overlaps += 1 }
    }
  }

  expect hidden_overlaps >= 50 and hidden_all_clears >= 50
}

// The claims count a state beyond a deadlock as possible, so they would allow an overlap there.
test "a deadlock is undecided, unless an overlap can be reached before it" {
  var rng = random.new(6), overlaps = 0, undecided = 0
  extras = each(0, 1)
  for _ in 0..3000 {
    story = random_story(edit rng, extras).with_stray_message(edit rng)
    if not story.stalls() { continue }

    outcome = outcome_of(story, random_faults(edit rng), Map())
    if earliest(story.overlaps(Map())) is some(indexes) {
      expect outcome == :decided(:overlap(indexes))
      overlaps += 1
    } else {
      expect outcome is :waiting(_)
      undecided += 1
    }
  }

  expect overlaps >= 50 and undecided >= 50
}

test "an unplugged monitor never leads to an all clear, or to a wrong overlap" (seed: Int) {
  var rng = random.new(seed)
  story = random_story(edit rng)
  unplugged = rng.below(story.steps.size)
  faults = Faults { ..random_faults(edit rng), unplugged: Set.of([unplugged]) }
  outcome = outcome_of(story, faults, Map())
  needs_no_packet = story.watched_count == 1 or unplugged >= story.watched_count
  if needs_no_packet and earliest(story.overlaps(Map())) is some(indexes) {
    expect outcome == :decided(:overlap(indexes))
  } else {
    expect outcome is :undelivered(from, to) and (from == unplugged or to == unplugged)
  }
}

const unrelated = "watch a x\nwatch b x\na: on\na: end\nb: on\nb: end"

test "the token gets through a network that loses 99 packets in 100" {
  simulation = run_first_hazard(parse(unrelated), Faults { loss: 99 }, Map())
  expect simulation.outcome() == :decided(:overlap([0, 0])) and simulation.resend_count > 0
}

test "a network that loses everything leaves the verdict undecided" {
  expect run_first_hazard(parse(unrelated), Faults { loss: 100 }, Map()).outcome()
    == :undelivered(0, 1)
}

test "a verdict counts even if an earlier monitor never got its acknowledgment" {
  var simulation = run_first_hazard(parse(unrelated), Faults { loss: 100 }, Map())
  [token] = simulation.monitors[0].on_timeout(1) else panic("the token should be sent again")
  _ = simulation.monitors[1].on_packet(simulation.hazard, token)
  expect simulation.monitors[0].custody is :passing(1, _)
  expect simulation.outcome() == :decided(:overlap([0, 0]))
}

test "a perfect network needs no resends" (seed: Int) {
  var rng = random.new(seed)
  simulation = run_first_hazard(parse(random_story(edit rng).text()), Faults { seed }, Map())
  expect simulation.resend_count == 0 and simulation.loss_count == 0
}

test "controllers that wait for each other leave the verdict undecided" {
  text = """
    watch a x
    relay b
    a: receive ready from b
    a: send ready to b
    a: end
    b: receive ready from a
    b: send ready to a
    b: end
    """
  expect run_first_hazard(parse(text), Faults {}, Map()).outcome() == :waiting(0)
}

test "a hazard's token starts at its first condition, and only a roll call visits the others" {
  cell = parse("watch c x\n{unrelated}\nc: end").cell
  faults = Faults { unplugged: Set.of([0]) }
  expect hazard_outcome(cell, hazard_of([2, 1]), faults) == :decided(:overlap([0, 0]))
  expect hazard_outcome(cell, hazard_of([2, 0]), faults) == :undelivered(2, 0)
  expect hazard_outcome(cell, hazard_of([0]), faults) == :undelivered(0, 1)
  expect hazard_outcome(cell, hazard_of([2, 0]), Faults {}) == :decided(:all_clear(1))
}

test "rechecking gives each hazard the outcome of a run of its own" (seed: Int) {
  var rng = random.new(seed), cuts = Cuts(), faults = random_faults(edit rng)
  story = random_story(edit rng, 2)
  if rng.chance(0.3) { cuts[rng.below(story.steps.size)] = rng.below(12) }
  if rng.chance(0.3) { _ = faults.unplugged.add(rng.below(story.steps.size)) }

  description = parse(story.text())
  var conditions = copy description.hazards[0].conditions
  var simulation = run_first_hazard(description, faults, cuts)
  for _ in 0..6 {
    rng.shuffle(edit conditions)
    hazard = Hazard { name: "test", conditions: conditions.first_items(rng.between(1, 3)) }
    simulation = recheck(simulation, description.cell, hazard)
    match hazard_outcome(description.cell, hazard, faults, cuts) {
      :decided(:overlap(indexes)) => expect simulation.outcome() == :decided(:overlap(indexes))
      :decided(:all_clear(_)) => expect simulation.outcome() is :decided(:all_clear(_))
      :waiting(_) | :undelivered(_, _) => expect simulation.outcome() is not :decided(_)
    }
  }
}
