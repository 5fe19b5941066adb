// Several clients send generated requests at once, about pictures with the same names. Each checks
// every line that it's sent against the model in steps.tests.
import random
import tasks
import server/scenarios
import ./helpers { with_server }
import ./steps { Flaw, Frame, Photo, Step, Steps, run_client }

with scenarios

test "each client's messages agree with a model of its own requests" (clients: [Steps; 3]) {
  with_server(() => simulate(only: [], () => {
    _ = tasks.map(clients, steps => run_client(steps))
  }))
}

// Generated lists are mostly short, and so mostly refused.
test "long sessions agree too, and reach every kind of message" {
  var rng = random.new(1), sessions = List<List<Step>>()
  for _ in 0..4 {
    var steps = List<Step>()
    for _ in 0..200 {
      (photo, place) = (Photo.all[rng.below(2)], rng.below(6))
      steps.push(match rng.below(11) {
        0 => :forget(photo)
        1..=2 => :upload(photo, place)
        3..=4 => :move(photo, place)
        5 => :malformed(photo, Flaw.all[rng.below(Flaw.all.size)], 1 + rng.below(40), 1 + place)
        else => :open(photo, Frame.all[rng.below(Frame.all.size)])
      })
    }

    sessions.push(steps)
  }

  with_server(() => simulate(only: [], () => {
    kinds = tasks.map(sessions, steps => run_client(steps)).flat_map(each_one => each_one)
    expect Set.of(kinds).size == 10
  }))
}
