// A clean whistle is always obeyed, and no part of a song is.
import ./rooms
import ./trials { Mistakes, Outcome }

pub fn outcomes() -> List<Outcome> {
  trials.run([rooms.trial(:clean, Mistakes {}), rooms.trial(:song, Mistakes {})])
}
