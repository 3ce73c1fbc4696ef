// What the compressor can do in one minute.
import ./can { Joules }
import ./plant { CompressorSpec }

pub const joules_per_kw_minute = 60_000.0

// The heat that was taken out of the brine, and the share of the minute that the compressor ran
// for.
pub data Cooling { joules: Joules = 0.0, minutes: F64 = 0.0 }

// It's within the compressor's capacity, it's nothing in a power cut, and the running time pays for
// all of it, to a thousandth of a joule.
pub spec fn Cooling.is_possible(self, compressor: CompressorSpec, has_power: Bool) -> Bool {
  capacity = compressor.cooling_kw * 60_000.0
  0.0 <= @joules <= capacity
    and 0.0 <= @minutes <= 1.0
    and (has_power or (@joules == 0.0 and @minutes == 0.0))
    and (@minutes * capacity - @joules).abs() <= 0.001
}

// The thermostat runs the compressor for as much of the minute as it takes to remove `excess`.
pub fn run_minute(compressor: CompressorSpec, has_power: Bool, excess: Joules) -> Cooling {
  claim result.is_possible(compressor, has_power)
  claim if has_power and excess > 0.0 {
    result.joules == min(excess, compressor.cooling_kw * 60_000.0)
  }

  claim if excess <= 0.0 { result.joules == 0.0 }

  capacity = compressor.cooling_kw * joules_per_kw_minute
  joules = min(excess, capacity)
  if has_power and joules > 0.0 {
    Cooling { joules, minutes: joules / capacity }
  } else {
    Cooling {}
  }
}
