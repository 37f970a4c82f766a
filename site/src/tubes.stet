// How a chain of tubes carries one steady tone. Each tube turns the pressure and the flow of air at
// its far end into those at its near end, so this starts at the lips and works back to the vocal
// folds. Nothing here knows about overtones: the resonances come out of the widths alone.
import math { pi, tau }
import ./mouth { tube_length }
import ./phasor { Phasor }

// In millimeters a second, for warm, damp air.
const speed_of_sound = 350_000.0

// The soft walls of the throat soak up far more sound than the palate and the teeth do. That's why
// the small chamber in front of the tongue is the one that rings. Losses are for each millimeter.
const soft_tubes = 21
const soft_loss = 0.005
const hard_loss_by_width = 0.002

data Air { pressure: Phasor, flow: Phasor }

// How many times stronger the flow is at the lips than at the vocal folds.
pub fn gain(widths: [F64], hertz: F64) -> F64 {
  at_folds = flow_at_folds(widths, hertz, _ => {}) else return 0.0
  1.0 / at_folds.magnitude()
}

// How hard the air presses in each tube, from the vocal folds to the lips, as a share of the most.
pub fn standing_wave(widths: [F64], hertz: F64) -> List<F64> {
  var pressures = List<F64>()
  _ = flow_at_folds(widths, hertz, pressure => pressures.push(pressure.magnitude()))
  pressures.reverse()
  most = pressures.max() else return List.filled(widths.size, 0.0)
  pressures.map(pressure => pressure / most)
}

// The flow at the vocal folds when a flow of 1 leaves the lips. It's none if a tube is shut, since
// then no flow can leave. `visit` is given the pressure at the near end of each tube, lips first.
fn flow_at_folds(widths: [F64], hertz: F64, visit: fn(Phasor)) -> Phasor? {
  opening = try widths.last()
  if widths.any(width => width <= 0.0) { return none }

  wavenumber = tau * hertz / speed_of_sound
  (sine, cosine) = ((wavenumber * tube_length).sin(), (wavenumber * tube_length).cos())
  outside = air_outside(opening, wavenumber)

  // This loop can run 600 times in a frame. The air is carried as plain numbers, since a browser
  // would allocate a record for each tube.
  var (pressure_real, pressure_imaginary) = (outside.pressure.real, outside.pressure.imaginary)
  var (flow_real, flow_imaginary) = (outside.flow.real, outside.flow.imaginary)
  for tube, width in reverse widths {
    pressure = Phasor { real: pressure_real, imaginary: pressure_imaginary }
    flow = Phasor { real: flow_real, imaginary: flow_imaginary }
    loss = tube_length * (if tube < soft_tubes { soft_loss } else { hard_loss_by_width / width })
    kept = Phasor { real: cosine, imaginary: loss * sine }
    traded = Phasor { real: loss * cosine, imaginary: sine }
    near_pressure = kept.times(pressure) + traded.times(flow) / area(width)
    near_flow = kept.times(flow) + traded.times(pressure) * area(width)
    visit(near_pressure)
    (pressure_real, pressure_imaginary) = (near_pressure.real, near_pressure.imaginary)
    (flow_real, flow_imaginary) = (near_flow.real, near_flow.imaginary)
  }

  Phasor { real: flow_real, imaginary: flow_imaginary }
}

// The room pushes back on the air in the lips. A wider opening lets more sound escape.
fn air_outside(opening: F64, wavenumber: F64) -> Air {
  size = wavenumber * opening / 2.0
  Air {
    pressure: Phasor { real: size * size / 2.0, imaginary: 0.8 * size } / area(opening),
    flow: Phasor { real: 1.0, imaginary: 0.0 },
  }
}

fn area(width: F64) -> F64 { pi * width * width / 4.0 }
