// A slow, plain machine that shares no code with the real one, and has to give the same samples.
//
// Its tape is one endless strip, with a new cell for each lap. It keeps every cell that it ever
// recorded, and works out each from the history of the samples that touched it.
import math { pi }
import tapeecho { Cells, Feed, Knob, Layout, Machine, Splice, WornPatch }
import ./machines { flawed_layout }
import ./performance { Nearest, Performance }

const cell_steps = 16_777_216
const one = 32_768

// The area under the kernel, in 16,384ths, for the first 0 to 32 cells under a head.
const areas: List<List<Int>> = List.filled_by(1024, phase => areas_at(F64(phase) / 1024.0))

fn areas_at(offset: F64) -> List<Int> {
  var totals: List<F64> = [0.0]
  for k in 0..32 {
    x = pi * (F64(k - 15) - offset)
    sinc = if x == 0.0 { 1.0 } else { (0.84 * x).sin() / (0.84 * x) }
    totals.push(totals[k] + sinc * (0.42 + 0.5 * (x / 16.0).cos() + 0.08 * (x / 8.0).cos()))
  }

  totals.map(total => (16_384.0 * total / totals[32]).round().to_int() else panic("it's finite"))
}

// How strongly a head at this position, in steps, touches a cell.
fn weight(position: Int, cell: Int) -> Int {
  k = cell - position.floor_div(cell_steps) + 15
  phase = position.floor_mod(cell_steps) * 1024 / cell_steps
  if 0 <= k < 32 { areas[phase][k + 1] - areas[phase][k] } else { 0 }
}

fn unweighted(sum: Int) -> Int { (sum + 8192).floor_div(16_384) }

fn amplified(drive: Int) -> Int {
  if drive < 0 { return -amplified(-drive) }
  if drive > 32_768 { return 24_576 }
  if drive > 16_384 { drive - (drive - 16_384).pow(2) / 32_768 } else { drive }
}

fn flaw_depth(cell: Int, length: Int, center: Int, reach: Int) -> Int {
  away = min((cell - center).floor_mod(length), (center - cell).floor_mod(length))
  ramp = max(one - away * one / (reach + 1), 0)
  (3 * one * ramp.pow(2) - 2 * ramp.pow(3)) / one.pow(2)
}

fn after_wear(layout: Layout, cell: Int, signal: Int) -> Int {
  var level = one
  for patch in layout.worn {
    depth = flaw_depth(cell, layout.length, patch.center, patch.reach)
    level = level * (one - patch.loss * depth / one) / one
  }

  splice = layout.splice else return signal * level / one
  depth = flaw_depth(cell, layout.length, splice.center, splice.reach)
  signal * (level * (one - depth) / one) / one + Int(splice.thump) * depth / one
}

// A corner of 0 is off. The average is in 65,536ths.
data Filter { corner: Int = 0, average: Int = 0 }

fn whole(exact: F64) -> Int { exact.floor().to_int() else panic("it's finite") }

fn Filter.treble(edit self, signal: Int) -> Int {
  // The smaller root of p² - 2 (2 - cos ω) p + 1, which halves the power at ω.
  middle = 2.0 - (pi * F64(@corner) / 16_384.0).cos()
  pole = whole(32_768.0 * (middle - (middle * middle - 1.0).sqrt()) + 0.5)
  @average = 65_536 * signal + (@average - 65_536 * signal) * pole / one
  @average / 65_536
}

fn Filter.bass(edit self, signal: Int) -> Int {
  angle = pi * F64(@corner) / 16_384.0
  pole = whole(32_768.0 / angle.exp() + 0.5)
  gain = whole(F64(one + pole) * (angle / 2.0).tanh() / angle)
  gap = 65_536 * signal - @average
  @average += gap - gap * pole / one
  gap * gain / (65_536 * one)
}

// It keeps every filter that it has had, and the age of the last in samples.
data Cut { is_bass: Bool, knob: Int = 0, filters: List<Filter> = [Filter {}], age: Int = 512 }

fn Cut.tick(edit self, signal: Int) -> Int {
  last = @filters[@filters.size - 1]
  if @age >= 512 and last.corner != @knob {
    average = if @knob < last.corner { last.average * @knob / last.corner } else { last.average }
    @filters.push(Filter { corner: @knob, average })
    @age = 0
  }

  @age += 1
  newest = @through(@filters.size - 1, signal)
  if @age >= 512 { return newest }
  (newest * @age + @through(@filters.size - 2, signal) * (512 - @age)) / 512
}

fn Cut.through(edit self, index: Int, signal: Int) -> Int {
  edit filter = @filters[index]
  if filter.corner == 0 { return signal }
  filtered = if @is_bass { filter.bass(signal) } else { filter.treble(signal) }
  filtered - filtered.clamp(-1, 1)
}

// These are indexes into a model's levels.
const feedback = 0
const sound_on_sound = 1
const send = 2
const dry = 3
const echo = 4
const first_head = 5

data Model {
  layout: Layout,
  inertia: Int,
  speed: Int = cell_steps,
  speed_knob: Int = cell_steps,
  total_lag: Int = 0,
  levels: List<Int>,
  level_knobs: List<Int>,
  feeds: List<Int>,
  feed_knobs: List<Feed>,
  bass: Cut = Cut { is_bass: true },
  treble: Cut = Cut { is_bass: false },
  position: Int = 0,
  total_recorded: Int = 0,
  history: List<(Int, Int)> = [],
  cells: Map<Int, Int> = Map(),
}

fn Model.new(layout: Layout, inertia: Int) -> Model {
  levels: List<Int> = [0, 0, one, one, one] + List.filled(layout.heads.size, one)
  feed_knobs = List.filled(layout.heads.size, Feed.follow)
  Model { layout, inertia, levels, level_knobs: levels, feeds: levels[first_head..], feed_knobs }
}

fn Model.turn(edit self, knob: Knob) {
  match knob {
    :speed(to) => @speed_knob = to
    :head(head, to) => @level_knobs[first_head + head] = to
    :feed(head, to) => @feed_knobs[head] = to
    :feedback(to) => @level_knobs[feedback] = to
    :bass_cut(to) => @bass.knob = to else 0
    :treble_cut(to) => @treble.knob = to else 0
    :sound_on_sound(to) => @level_knobs[sound_on_sound] = to
    :send(to) => @level_knobs[send] = to
    :dry(to) => @level_knobs[dry] = to
    :echo(to) => @level_knobs[echo] = to
    :wipe => @forget()
  }
}

// Nothing that was played is left: not on the tape, on its way there or in a cut.
fn Model.forget(edit self) {
  for cell in @cells.keys() { @cells[cell] = after_wear(@layout, cell, 0) }
  @history.clear()
  @total_recorded = 0
  for edit filter in @bass.filters { filter.average = 0 }
  for edit filter in @treble.filters { filter.average = 0 }
}

// The tape has only its flaws until it has passed the record head.
fn Model.cell(self, cell: Int) -> Int { @cells.get(cell) else after_wear(@layout, cell, 0) }

fn Model.through(self, knob: Int, signal: Int) -> Int { signal * @levels[knob] / one }

fn Model.tick(edit self, input: Int) -> Int {
  lag = @speed_knob - @speed
  steps_taken = @total_lag.ceil_div(@inertia)
  @total_lag += lag.abs()
  @speed += lag.sign() * (@total_lag.ceil_div(@inertia) - steps_taken)
  for i, knob in @level_knobs { @levels[i] = knob.clamp(@levels[i] - 64, @levels[i] + 64) }
  for head, knob in @feed_knobs {
    goal = if knob is :level(level) { level } else { @levels[first_head + head] }
    @feeds[head] = goal.clamp(@feeds[head] - 64, @feeds[head] + 64)
  }

  @position += @speed

  newest = @position / cell_steps - 16
  if newest > -16 and not @cells.has(newest) {
    fresh = unweighted(@history.sum(((position, dose)) => dose * weight(position, newest)))
    last_lap = @cell(newest - @layout.length) - after_wear(@layout, newest, 0)
    left_over = @through(sound_on_sound, last_lap)
    @cells[newest] = (after_wear(@layout, newest, fresh) + left_over).clamp(-32_768, 32_767)
    @history.retain(((position, _)) => position / cell_steps + 16 > newest)
  }

  var heard = 0, fed = 0
  for head, distance in @layout.heads {
    at = @position - distance * cell_steps
    var sum = 0
    for cell in at / cell_steps - 17..=at / cell_steps + 17 {
      sum += @cell(cell) * weight(at, cell)
    }

    heard += unweighted(sum) * @levels[first_head + head]
    fed += unweighted(sum) * @feeds[head]
  }

  heard = heard / one * min(@speed / 8, one) / one
  fed = fed * min(@speed / 8, one) / max(@feeds.sum(), one)
  var repeat = @through(feedback, fed) / one
  if 1000 * @levels[feedback] <= 998 * one {
    most = max(fed.abs() - 315 * one / 100, 0) * (998 * one / 1000) / one / one
    repeat = repeat.clamp(-most, most)
  }

  repeat = @bass.tick(@treble.tick(repeat))
  before = @total_recorded.floor_div(cell_steps)
  @total_recorded += amplified(@through(send, input) + repeat) * @speed
  @history.push((@position, @total_recorded.floor_div(cell_steps) - before))
  (@through(dry, input) + @through(echo, heard)).clamp(-32_768, 32_767)
}

fn expect_as_model(layout: Layout, inertia: Int, performance: Performance) {
  var machine = Machine(layout, inertia), output = copy performance.audio
  machine.process(edit output, performance.movements)

  var model = Model(layout, inertia), turned = 0
  for at, input in performance.audio {
    while performance.movements.get(turned) is some(movement) and movement.at == at {
      model.turn(movement.knob)
      turned += 1
    }

    expect model.tick(input) == output[at]
  }

  expect machine.speed() == model.speed
}

test "the machine gives exactly the plain model's samples" (
  seed: u32,
  lag: u8,
  thump: i16?,
  nearest: Nearest,
) {
  expect_as_model(flawed_layout(nearest, thump), Int(lag) + 1, Performance(seed, 400))
}

test "the machine gives the plain model's samples while the feeds and cuts are turned" (
  seed: u32,
  nearest: Nearest,
) {
  layout = Layout(nearest + 69, [nearest, nearest + 15, nearest + 37])
  expect_as_model(layout, 50, Performance(seed, 1200).shaped(seed))
}

test "the machine gives the plain model's samples when it's wiped as it plays" (
  seed: u32,
  thump: i16,
  nearest: Nearest,
) {
  layout = flawed_layout(nearest, thump)
  expect_as_model(layout, 50, Performance(seed, 1200).shaped(seed).with_wipes(seed))
}

test "a studio's machine gives the plain model's samples, for more than a lap in one block" {
  set_time_limit(120s)
  splice = Splice { center: 30_000, reach: 100, thump: 1500 }
  worn = List.filled_by(6, i => WornPatch { center: 9000 * i, reach: 5000, loss: 4000 * (i + 1) })
  layout = Layout(48_000, [3000, 6000, 9000, 12_000, 33_000, 47_968], splice, worn)
  performance = Performance(1, 120_000, layout.heads.size)
  shaped = performance.shaped(3, layout.heads.size)
  expect_as_model(layout, 12_000, each(performance, shaped, shaped.with_wipes(1)))
}

test "a machine with the most heads there can be gives the plain model's samples" {
  set_time_limit(120s)
  layout = Layout(2111, List.filled_by(2048, i => Cells(32 + i)))

  // It's quiet, so that clipping can't hide a head.
  audio = Performance(1, 2200).audio.map(sample => sample / 256)
  expect_as_model(layout, 1, Performance { audio, movements: [] })
}
