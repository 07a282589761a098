// What each sample does to the machine, which many of the laws build on.
part of performance

internal proof fn takes_a_step(run: Performance, time: Int) {
  require 0 <= time < run.audio.size

  spec now = run.during(time)
  spec next = run.after(time + 1)
  claim now.motor == run.before(time).motor.next() and next.motor == now.motor
  claim now.mixer == run.before(time).mixer.later(1) and next.mixer == now.mixer
  claim identical(
    now.strip,
    run.before(time).strip.moved(now.motor.speed, now.mixer.sound_on_sound.gain),
  )
  claim identical(next.strip, now.strip.recorded(now.drive(run.audio[time]), now.motor.speed))
}

internal proof fn keeps_its_loop(run: Performance, count: Int) {
  require 0 <= count <= run.audio.size
  claim run.after(count).strip.is_same_loop(run.start.strip)
  claim run.after(count).strip.recordings.size == run.start.strip.recordings.size + count

  if count > 0 { keeps_its_loop(run, count - 1) }
}
