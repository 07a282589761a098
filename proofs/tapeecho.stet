// Why running the audio between movements is the same as turning knobs before each sample.
part of tapeecho

// The machine just before a sample, if only the first few movements have been made.
spec fn partway(performance: Performance, made: Int, time: Int) -> Model {
  opaque

  require 0 <= made <= performance.movements.size

  all_turned(performance.after(time), knobs_at(performance.movements[..made], time))
}

proof fn other_times_are_ignored(movements: [Movement], count: Int, time: Int) {
  require 0 <= count <= movements.size, every i in count..movements.size { movements[i].at != time }
  claim knobs_at(movements, time) == knobs_at(movements[..count], time)

  if count < movements.size {
    other_times_are_ignored(movements[..movements.size - 1], count, time)
  }
}

// Whether these samples come after the movements that have been made, and before the rest.
spec fn is_between_movements(performance: Performance, made: Int, from: Int, to: Int) -> Bool {
  0 <= made <= performance.movements.size
    and 0 <= from <= to <= performance.audio.size
    and every i, movement in performance.movements {
      if i < made { movement.at <= from } else { movement.at >= to }
    }
}

proof fn runs_up_to(performance: Performance, made: Int, from: Int, to: Int, time: Int) {
  require is_between_movements(performance, made, from, to), from <= time <= to
  decreases time

  spec reached = partway(performance, made, from).after(performance.audio[from..to], time - from)
  claim identical(reached, partway(performance, made, time))
  claim if time < to { identical(reached, performance.before(time)) }

  if time > from {
    runs_up_to(performance, made, from, to, time - 1)
    other_times_are_ignored(performance.movements[..made], 0, time)
  }
}

proof fn runs_between_movements(performance: Performance, made: Int, from: Int, to: Int) {
  require is_between_movements(performance, made, from, to)

  spec start = partway(performance, made, from)
  spec audio = performance.audio[from..to]
  claim identical(start.after(audio, to - from), partway(performance, made, to)) by {
    runs_up_to(performance, made, from, to, to)
  }

  claim every time in from..to {
    performance.output(time) == start.after(audio, time - from).output(performance.audio[time])
  } by {
    runs_up_to(performance, made, from, to, time)
  }
}

proof fn carries_on(model: Model, audio: [Sample], piece: [Sample], start: Int, count: Int) {
  require 0 <= start, start + piece.size <= audio.size, 0 <= count <= piece.size
  require every i, sample in piece { sample == audio[start + i] }
  claim identical(model.after(audio, start).after(piece, count), model.after(audio, start + count))

  if count > 0 { carries_on(model, audio, piece, start, count - 1) }
}
