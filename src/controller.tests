import random
import ./helpers { parse }
import ./model { random_story }

// Runs every controller as far as it can go, and delivers each message at once.
fn run_all(text: Str) -> (List<Controller>, List<List<Record>>) {
  scripts = parse(text).cell.scripts
  var controllers = List.filled_by(scripts.size, number => Controller.new(number))
  var records = List.filled(scripts.size, List<Record>())
  for _ in 0..=scripts.sum(script => script.events.size) {
    for number, script in scripts {
      output = controllers[number].step(script) else continue
      records[number].push(output.record)
      if output.envelope is some(sent) { controllers[sent.message.route.to].deliver(sent) }
    }
  }

  (controllers, records)
}

const relayed = """
  watch clamp open
  watch arm moving
  relay plc
  clamp: on
  clamp: send early to arm
  clamp: off
  clamp: send closed to plc
  clamp: send late to arm
  clamp: end
  plc: receive closed from clamp
  plc: send go to arm
  arm: receive early from clamp
  arm: receive go from plc
  arm: on
  arm: receive late from clamp
  """

test "a beginning counts what was heard through others, and not what's still in the inbox" {
  (_, records) = run_all(relayed)
  :began(_, clock) = records[1][2] else panic("the arm's third event is `on`")
  expect [0, 1, 2].map(peer => clock.heard_of(peer)) == [4, 3, 2]
}

test "a beginning's clock is the earliest state that the model can reach with it" (seed: Int) {
  var rng = random.new(seed)
  story = random_story(edit rng)
  states = story.states()
  for number, records in run_all(story.text()).1 {
    for at, record in records {
      :began(_, clock) = record else continue
      begun = states.filter(state => state[number] > at)
      for peer in 0..story.steps.size {
        expect begun.map(state => state[peer]).min() == clock.heard_of(peer)
      }
    }
  }
}

test "only a script with an end completes its history" {
  (_, records) = run_all(relayed)
  expect records.map(list => list.count(record => record is :complete)) == [1, 0, 0]
}

test "a controller stops at a message that never comes" {
  (controllers, records) = run_all("watch a x\nrelay b\na: receive go from b\na: on\na: end")
  expect controllers[0].event_count() == 0 and records[0].is_empty()
}

test "news is traced along the messages that first brought it" {
  (controllers, _) = run_all(relayed)
  expect trace_news(controllers, 0, 1, 1).map(hop => hop.message.route.label) == ["early"]
  expect trace_news(controllers, 0, 3, 1).map(hop => (hop.sent_at, hop.received_at))
    == [(4, 1), (2, 2)]
}
