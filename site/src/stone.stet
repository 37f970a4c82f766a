// A tiger's eye, inlaid with a needle for each harmonic. The louder that is, the longer its needle.
import random
import ./ear
import ./keys { Voicing }
import ./pitch { Overtone }
import ./sheen { harmonics_shown }
import ./singer
import ./spectrum { Level, decibel }

const spacing = 34
const width = (harmonics_shown + 1) * spacing
const height = 220
const middle: F64 = F64(height) / 2.0

// A real stone's fibers lie at slightly different angles, so each catches the light in its own
// place.
data Fiber { shift: F64, opacity: F64 }

const fiber_height = 2
const fibers: List<Fiber> = grow_fibers()

fn grow_fibers() -> List<Fiber> {
  var chance = random.new(7), grown = List<Fiber>()
  for i in 0..height / fiber_height {
    depth = F64(i)
    wave = 7.0 * (depth * 0.085).sin() + 3.0 * (depth * 0.33).sin()
    stripe = 0.11 * (depth * 0.21 + 2.0).sin() + 0.06 * (depth * 0.57).sin()
    grown.push(Fiber {
      shift: wave + 12.0 * (chance.float() - 0.5),
      opacity: 0.72 + stripe + 0.2 * chance.float(),
    })
  }

  grown
}

// A needle grows by 1.6 units each way for every decibel over -50.
fn needle_reach(level: Int) -> F64 {
  ((F64(level) / F64(decibel) + 50.0) * 1.6).clamp(0.0, middle - 6.0).round_to(2)
}

pub view Stone() {
  <div class="stone">
    <svg viewBox="0 0 {width} {height}" role="img" aria-label="The loudness of each overtone">
      <Sheen/>
      for harmonic in 1..=harmonics_shown {
        <Needle harmonic={harmonic} level={singer.sound.level(harmonic)}/>
      }
    </svg>
    <div class="numbers">
      for harmonic in 1..=harmonics_shown { <Number harmonic={harmonic}/> }
    </div>
  </div>
}

view Number(harmonic: Int) {
  if Overtone.of(harmonic) is some(overtone) and ear.mouth_for(overtone, singer.drone) is not none {
    <button
      class="plain"
      class.named={singer.whistle?.overtone == overtone}
      aria-label="Sing overtone {overtone}"
      on.click={singer.demonstrate(Voicing { overtone })}
    >
      "{overtone}"
    </button>
  } else {
    <span>"{harmonic}"</span>
  }
}

view Sheen() {
  live light = sheen.across_stone(singer.shape, singer.drone)

  <defs>
    <linearGradient id="sheen" gradientUnits="userSpaceOnUse" x2={width}>
      for i, brightness in @light key i {
        <stop
          offset={F64(i) / F64(@light.size - 1)}
          stop-color="hsl({(20.0 + 26.0 * brightness).round()} 92% {(8.0 + 66.0 * brightness).round()}%)"
        />
      }
    </linearGradient>
    <radialGradient id="dome" cy="0.42" r="0.72">
      <stop offset="0.45" stop-color="#5c2400" stop-opacity="0"/>
      <stop offset="1" stop-color="#1a0700" stop-opacity="0.85"/>
    </radialGradient>
    <linearGradient id="polish" x2="0" y2="1">
      <stop offset="0" stop-color="#ffd9a0" stop-opacity="0.2"/>
      <stop offset="0.4" stop-color="#ffd9a0" stop-opacity="0"/>
    </linearGradient>
  </defs>
  for i, fiber in fibers key i {
    <rect
      class="fiber"
      transform="translate({fiber.shift} {i * fiber_height})"
      x={-spacing}
      width={width + 2 * spacing}
      height={fiber_height}
      fill-opacity={fiber.opacity}
    />
  }
  <rect width={width} height={height} fill="url(#dome)"/>
  <rect x="22" y="7" width={width - 44} height="160" rx="80" fill="url(#polish)"/>
}

view Needle(harmonic: Int, level: Level) {
  <line
    class="needle"
    class.drone={harmonic == 1}
    class.named={singer.whistle?.overtone == harmonic}
    transform="translate({harmonic * spacing} {middle})"
    y1={-needle_reach(level)}
    y2={needle_reach(level)}
  />
}
