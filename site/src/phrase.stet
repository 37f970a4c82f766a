// What a tune has to sing over each drone, given its notes since Play. That's the latest note
// that's in reach, unless a breath has come since.
import ./keys { Voicing }
import ./pitch { Drone }
import ./spectrum { Spectrum }
import ./tune { Note }

pub type Phrase { latest: Map<Drone, Voicing> }
  // Whichever drone is chosen, the tune isn't left on a mouth that whistles some other overtone.
  claim every drone, voicing in @latest {
    voicing.mouth_over(drone) is some(shape)
      and Spectrum.of_mouth(shape, drone).whistle()?.overtone == voicing.overtone
  }

pub fn Phrase.new() -> Phrase {
  claim every drone: Drone { result.sung_over(drone) is none }

  Phrase { latest: Map() }
}

// This is none if the tune has to be silent.
pub fn Phrase.sung_over(self, drone: Drone) -> Voicing? { @latest.get(drone) }

pub fn Phrase.add(edit self, note: Note) {
  claim every drone: Drone {
    @sung_over(drone) == match note.voicing {
      none => none
      some(voicing) if voicing.mouth_over(drone) is not none => voicing
      some(_) => old @sung_over(drone)
    }
  }

  voicing = note.voicing else return @latest.clear()
  for drone in Drone.all {
    if voicing.mouth_over(drone) is not none { @latest[drone] = voicing }
  }
}
