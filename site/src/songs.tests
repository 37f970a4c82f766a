import ./glide { Glide }
import ./mouth { Mouth }
import ./pitch { Drone }
import ./spectrum { Spectrum }
import ./tune { Note }

// A note that whistles for this many milliseconds is named even at 20 frames a second.
const shortest_whistle = 50

fn mouth_of(note: Note, drone: Drone) -> Mouth {
  note.voicing?.mouth_over(drone) else panic("a song's notes are all in reach")
}

test "every note of a song reaches its mouth, and whistles for at least its last 50 ms" {
  notes = each(Song.all).tune().notes
  drone = each(Drone.all)

  // With Repeat on, the first note follows the last.
  var from = mouth_of(notes[notes.size - 1], drone)
  for note in notes {
    to = mouth_of(note, drone)
    start = if from == to { glide.flicked(from, to) } else { from }
    move = Glide { from: start, to, pace: :note(note.milliseconds) }
    for time in note.milliseconds - shortest_whistle..note.milliseconds {
      sound = Spectrum.of_mouth(move.after(Duration.from_ms(time)), drone)
      expect sound.whistle()?.overtone == note.voicing?.overtone
    }

    from = move.after(Duration.from_ms(note.milliseconds))
    expect from == to
  }
}

// A first note may start from any mouth, and that proof covers them all for a note of 100 ms.
test "a song's first note is long enough for quick_note_is_whistled" {
  for song in Song.all { expect song.tune().notes[0].milliseconds >= 100 }
}
