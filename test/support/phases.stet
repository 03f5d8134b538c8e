// Lets a program's threads tell each other how far they've got, and time their calls to collide.
import clock { Timer }
import ./crew

// The phase that a program is in, which is of a type that the program declares.
pub port type Board<Phase: Plain> { phase: Phase }

pub fn new<Phase: Plain>(first: Phase) -> Board<Phase> { Board { phase: first } }

pub fn Board.begin(edit self, phase: Phase) { @phase = phase }

pub fn Board.current(self) -> Phase { @phase }

// Returns the phase once it's a wanted one, or none if the crew's work ends first. It sleeps if the
// wait gets long, since the other thread may need this core.
pub fn wait_for<Phase: Plain>(board: port Board<Phase>, is_wanted: fn(Phase) -> Bool) -> Phase? {
  start = Clock.monotonic()
  while not crew.is_over() {
    phase = board.current()
    if is_wanted(phase) { return phase }
    if Clock.monotonic() - start > 100us { _ = Timer.sleep(50us) }
  }

  none
}

// This spins, since a sleep would overshoot by far more than a call takes.
pub fn wait_until(time: MonotonicTime) {
  while Clock.monotonic() < time {}
}
