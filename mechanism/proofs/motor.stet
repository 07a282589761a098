// With an inertia of m, the share of a change that's left after n samples is (1 - 1/m)^n. That lies
// between the sums of the first five and the first six terms of its binomial series.
part of motor

// The first five terms, times 24 m^4.
spec fn five_terms(m: Int, n: Int) -> Int {
  24 * m * m * m * (m - n) + n * (n - 1) * (12 * m * m - (n - 2) * (4 * m - (n - 3)))
}

// The first six terms, times 120 m^5.
spec fn six_terms(m: Int, n: Int) -> Int {
  5 * m * five_terms(m, n) - n * (n - 1) * (n - 2) * (n - 3) * (n - 4)
}

proof fn series_step(m: Int, n: Int) {
  require m >= 1, n >= 0
  claim (m - 1) * five_terms(m, n) <= m * five_terms(m, n + 1)
  claim (m - 1) * six_terms(m, n) >= m * six_terms(m, n + 1)

  falling = n * (n - 1) * (n - 2) * (n - 3)
  prove falling >= 0 and falling * (n - 4) >= 0
}

// If x shrinks by at least one part in m, and y by at most that, x doesn't overtake y.
proof fn stays_below(m: Int, a: Int, x: Int, next_x: Int, b: Int, y: Int, next_y: Int) {
  require m >= 1, a >= 0, b >= 0, a * x <= b * y
  require m * next_x <= (m - 1) * x, (m - 1) * y <= m * next_y
  claim a * next_x <= b * next_y

  mul_monotonic(m * next_x, (m - 1) * x, a)
}

// Rounding adds less than 1 to the lag in each sample.
proof fn lag_follows_series(motor: Motor, n: Int) {
  spec m = Int(motor.inertia)

  require n >= 0

  claim five_terms(m, 0) * (motor.after(n).lag() - n) <= motor.lag() * five_terms(m, n)
  claim motor.lag() * six_terms(m, n) <= six_terms(m, 0) * motor.after(n).lag()

  if n > 0 {
    (start, last, now) = (motor.lag(), motor.after(n - 1).lag(), motor.after(n).lag())
    lag_follows_series(motor, n - 1)
    series_step(m, n - 1)
    stays_below(
      m,
      five_terms(m, 0),
      last - (n - 1),
      now - n,
      start,
      five_terms(m, n - 1),
      five_terms(m, n),
    )
    stays_below(m, start, six_terms(m, n - 1), six_terms(m, n), six_terms(m, 0), last, now)
  }
}

proof fn series_ends(m: Int) {
  require m >= 1
  claim five_terms(m, 0) >= 1 and six_terms(m, 0) >= 1
  claim 1000 * five_terms(m, m) <= 375 * five_terms(m, 0)
  claim if m >= 128 { 1000 * six_terms(m, m) >= 365 * six_terms(m, 0) }
}

proof fn lag_after_time_constant(motor: Motor) {
  spec m = Int(motor.inertia)
  claim 1000 * (motor.after(m).lag() - m) <= 375 * motor.lag()
  claim if m >= 128 { 1000 * motor.after(m).lag() >= 365 * motor.lag() }

  lag_follows_series(motor, m)
  series_ends(m)
}

proof fn lag_shrinks(motor: Motor, n: Int) {
  require n >= 0
  claim motor.after(n).gap() == 0 or motor.after(n).lag() <= motor.lag() - n

  if n > 0 { lag_shrinks(motor, n - 1) }
}
