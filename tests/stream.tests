// Carries whole streams over bad links, and compares the receiver with the plain version.

import random
import zigzag { Code }
import ./trial { Step, Trial, any_small_code, any_trial, send_blocks }

fn compare(take trial: Trial, steps: [Step]) {
  for step in steps {
    trial.compare_step(step)
    expect trial.receiver.far_behind == trial.plain.far_behind
  }
}

fn compare_any_stream(edit rng: random.Rng, code: Code, blocks: Size, varies: Bool = false) {
  (trial, steps) = any_trial(edit rng, code, blocks, varies)
  compare(trial, steps)
}

test "generated streams match the plain version" (seed: Int) {
  var rng = random.new(seed)
  code = any_small_code(edit rng)
  compare_any_stream(edit rng, code, blocks: 12)
}

test "generated streams whose limit keeps changing match the plain version" (seed: Int) {
  var rng = random.new(seed)
  code = any_small_code(edit rng)
  compare_any_stream(edit rng, code, blocks: 12, varies: true)
}

test "streams with the largest codes match the plain version" {
  var rng = random.new(each(0..3))
  (sources, parities) = each((255, 0), (254, 1), (200, 55), (128, 127), (1, 254))
  compare_any_stream(edit rng, Code.new(sources, parities), blocks: 2)
}

test "every four steps of a small stream match the plain version" {
  var rng = random.new(1)
  stream = send_blocks(edit rng, Code.new(3, 2), 50, each([2, 3], [3, 1], [1, 1, 2]))
  choices = stream.sent.size + 1
  for n in 0..choices.pow(4) {
    digits = List.filled_by(4, place => n / choices.pow(place) % choices)
    steps = digits.map(digit => if digit == 0 { none } else { digit - 1 })
    compare(Trial.new(stream, window: 3), steps + [none])
  }
}
