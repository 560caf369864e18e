// What a lamp has at each second, which is none while there's no lamp.
import ./dimming { Schedule }
import ./timeline { Timeline }

pub type Power = Decimal(3)
pub type Watts = Power where it >= 0, "can't be negative"

pub data Fitting {
  watts: Watts,
  schedule: Schedule,
  schedule_name: Text = "",  // This is empty if the lamp isn't dimmed.
}

// Each change is a refit, even if it repeats what the lamp already has.
pub type Fittings = Timeline<Fitting?>

pub spec fn milliwatts_at(fittings: Fittings, second: Int) -> Int {
  fittings.at(second)?.watts.units else 0
}

// Returns the name of each schedule that a lamp ever has.
pub fn schedule_names(fittings: Fittings) -> List<Text> {
  claim every name: Text { result.has(name) == ever_has_schedule(fittings, name) }

  var names = fittings.changes.filter_map(refit => refit.value?.schedule_name)
  if fittings.first is some(first) { names.push(first.schedule_name) }
  names
}

pub spec fn ever_has_schedule(fittings: Fittings, name: Str) -> Bool {
  fittings.first?.schedule_name == name
    or any refit in fittings.changes { refit.value?.schedule_name == name }
}

// Returns the most watts that a lamp ever has.
pub fn most_watts(fittings: Fittings) -> Watts {
  claim every second: Int { milliwatts_at(fittings, second) <= result.units }

  var most: Watts = fittings.first?.watts else 0
  for refit in fittings.changes {
    if refit.value is some(fitting) { most = max(most, fitting.watts) }
  }

  most
}
