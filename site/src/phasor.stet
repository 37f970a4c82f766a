// A complex number, which gives the size and the timing of a vibration.
pub data Phasor { real: F64, imaginary: F64 }
pub Phasor is vector

pub fn Phasor.times(self, other: Phasor) -> Phasor {
  Phasor {
    real: @real * other.real - @imaginary * other.imaginary,
    imaginary: @real * other.imaginary + @imaginary * other.real,
  }
}

pub fn Phasor.magnitude(self) -> F64 { (@real * @real + @imaginary * @imaginary).sqrt() }
