// Draws random streams of points and checkpoints, for comparison.tests.

import lifestories { Point, Settings }
import random { Rng }

pub type Axes = Int where 1 <= it <= 3
pub type Index = List<Int>

// `whole` streams have a few whole half-lives, so weights are exact and ties are common.
// `offbeat` ones have the same points, but some checkpoints fall between the half-lives, so those
// weights are rounded. In `ragged` ones, times are any microsecond, and there are lulls in which
// cells are forgotten.
pub type Rhythm = whole | offbeat | ragged

// Which of the optional settings a stream has.
pub type Options = neither | keeping | naming | both

// A point's time and cell, which are all that the model is told.
pub data Sample { time: Moment, index: Index }

pub type Step =
  | point(Sample, Point)
  // The points of one round have all come. Most rounds then have a checkpoint.
  | end_of_round
  | checkpoint(Moment)

pub data Stream { settings: Settings, steps: List<Step> }

pub fn random_stream(seed: Int, axes: Axes, rhythm: Rhythm, options: Options) -> Stream {
  var rng = random.new(seed), steps = List<Step>()
  settings = random_settings(edit rng, axes, rhythm, options)
  var now = Moment.epoch() + 1us * pick(edit rng, [0, -123_456_789, 1_800_000_000_654_321])
  for round in 0..15 {
    now += match rhythm {
      :whole | :offbeat => settings.half_life
      :ragged => random_wait(edit rng, longest_wait(edit rng), settings.half_life, rhythm)
    }

    // The optional settings make groups last, so it takes a quiet spell to end them.
    is_quiet = options is not :neither and 7 <= round < 12
    count = if is_quiet { 0 } else { rng.below(40 * axes) }
    for _ in 0..count {
      sample = random_sample(edit rng, now, settings, rhythm)
      position = random_position(edit rng, sample.index, settings.cell_widths)
      steps.push(:point(sample, Point { time: sample.time, position }))
    }

    steps.push(:end_of_round)
    if rng.chance(0.2) { continue }
    is_off_beat = rhythm is :offbeat and rng.chance(0.5)
    time = if is_off_beat { now - 1us * rng.below(settings.half_life.micros()) } else { now }
    steps.push(:checkpoint(time))
  }

  Stream { settings, steps }
}

pub fn pick<T: Copy>(edit rng: Rng, choices: [T]) -> T { choices[rng.below(choices.size)] }

fn random_settings(edit rng: Rng, axes: Axes, rhythm: Rhythm, options: Options) -> Settings {
  // Weights often land on the threshold itself, except in the ragged streams.
  dense_weight = match rhythm {
    :whole | :offbeat => pick(edit rng, [0.25, 1.0, 1.5, 3.0])
    :ragged => pick(edit rng, [1e-9, 0.3, 1.1, 1.7, 3.3])
  }

  var settings = Settings {
    cell_widths: List.filled_by(axes, _ => pick(edit rng, [0.1, 0.125, 0.5, 0.7, 2.0, 10.0])),
    half_life: pick(edit rng, [3us, 7ms, 1.5s, 1m, 97m, 1000h]),
    dense_weight,
  }

  if options is :keeping | :both {
    settings.keep_weight = dense_weight * pick(edit rng, [0.125, 0.25, 0.5, 0.75, 1.0])
  }

  if options is :naming | :both {
    settings.naming_weight = dense_weight * pick(edit rng, [0.5, 2.0, 3.0, 5.0, 12.0])
  }

  settings
}

// A time of up to `count` half-lives.
fn random_wait(edit rng: Rng, count: Int, half_life: Duration, rhythm: Rhythm) -> Duration {
  match rhythm {
    :whole | :offbeat => half_life * rng.below(count + 1)
    :ragged => 1us * rng.below(half_life.micros() * count + 1)
  }
}

// How many half-lives a ragged stream may wait for its next checkpoint. A long wait is one in which
// some or all of the cells are forgotten.
fn longest_wait(edit rng: Rng) -> Int {
  if rng.chance(0.15) { pick(edit rng, [25, 60]) } else { 2 }
}

// A point that may be late or early. The grid is small, so that groups meet.
fn random_sample(edit rng: Rng, now: Moment, settings: Settings, rhythm: Rhythm) -> Sample {
  axes = settings.cell_widths.size
  side = [20, 7, 5][axes - 1]
  reach = if rhythm is :ragged and rng.chance(0.1) { 30 } else { 2 }
  earliest = now - settings.half_life * reach
  Sample {
    time: earliest + random_wait(edit rng, 2 * reach, settings.half_life, rhythm),
    index: List.filled_by(axes, _ => rng.below(side) - 2),
  }
}

// Somewhere in the cell, which may be on its lower edge, less than a billionth of its width below
// that, or just over a billionth below its upper one.
fn random_position(edit rng: Rng, index: Index, widths: [F64]) -> List<F64> {
  List.filled_by(index.size, axis => {
    (F64(index[axis]) + pick(edit rng, [-0.9e-9, 0.0, 0.25, 0.5, 0.999, 1.0 - 1.1e-9]))
      * widths[axis]
  })
}
