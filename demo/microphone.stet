// Plays recordings to the parrot one after another, as one stream with pauses.
import ../whistle { Command, Stream, sample_rate }

const pause = List.filled(sample_rate / 2, i16(0))
const piece_size = 256

pub type Microphone { stream: Stream, pub readonly sample_count: Int = 0 }

pub fn Microphone.new() -> Microphone {
  var microphone = Microphone { stream: Stream.new() }
  _ = microphone.play([])  // The first recording needs a pause before it too.
  microphone
}

// Plays the recording and then a pause. Returns the commands that were reported meanwhile.
pub fn Microphone.play(edit self, recording: [i16]) -> List<Command> {
  var commands = List<Command>()
  for sound in [recording, pause[..]] {
    for piece in sound.chunks(piece_size) {
      @stream.listen(piece, report => commands.push(report.command))
    }

    @sample_count += sound.size
  }

  commands
}
