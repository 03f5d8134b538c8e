// Runs a program's threads, and tells those that have no end of their own when to stop.
import cores

// What a program fails with when it finds that a rule doesn't hold.
pub data Broken { rule: Text }

type Roster { yet_to_start: Int = 0, yet_to_end: Int = 0 }

fn Roster.prepare(edit self, threads: Int, leaders: Int) {
  @yet_to_start = threads
  @yet_to_end = leaders
}

fn Roster.clock_on(edit self) { @yet_to_start -= 1 }

fn Roster.clock_off(edit self) { @yet_to_end -= 1 }

fn Roster.has_started(self) -> Bool { @yet_to_start == 0 }

fn Roster.is_over(self) -> Bool { @yet_to_end <= 0 }

locked port Crew = Roster { prepare, clock_on, clock_off, has_started, is_over }

default Crew = Roster {}

// A thread that fails has ended too, or the others would go on for ever.
unique type Shift {} cleanup Crew.clock_off()

// Calls `work` with each thread's number, once they have all started. As many threads as there are
// `leaders` have to end by themselves, and the others should go on until `is_over`.
pub fn run<E: Copy>(threads: Int, leaders: Int, work: concurrent fn(Int) fails E) fails E {
  Crew.prepare(threads, leaders)
  cores.each(threads, thread => {
    _shift = Shift {}
    Crew.clock_on()
    while not Crew.has_started() {}
    work(thread)
  })
}

pub fn is_over() -> Bool { Crew.is_over() }
