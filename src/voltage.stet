// What a measured voltage shows. The claims count in millivolts, and share no code with the rules.
import ./values { Volts }

pub fn passes(measured: Volts, nominal: Volts, tolerance: Volts) -> Bool {
  claim result == (distance(measured.units, nominal.units) <= tolerance.units)

  nominal - tolerance <= measured <= nominal + tolerance
}

// A direct voltage is as dangerous with the probes swapped, so its sign doesn't count.
pub fn shows_dead(measured: Volts, max_dead: Volts) -> Bool {
  claim result == (distance(measured.units, 0) <= max_dead.units)

  -max_dead <= measured <= max_dead
}

// Whether a source can tell a working meter from one that shows everything as dead.
pub fn is_clearly_live(nominal: Volts, tolerance: Volts, max_dead: Volts) -> Bool {
  claim result == (distance(nominal.units, 0) > tolerance.units + max_dead.units)

  nominal - tolerance > max_dead or nominal + tolerance < -max_dead
}

// A meter that shows a live source as dead never passes its test.
pub proof fn dead_meter_never_passes(
  measured: Volts,
  nominal: Volts,
  tolerance: Volts,
  max_dead: Volts,
) {
  require is_clearly_live(nominal, tolerance, max_dead)
  claim not (shows_dead(measured, max_dead) and passes(measured, nominal, tolerance))
}

spec fn distance(a: Int, b: Int) -> Int { max(a - b, b - a) }
