// What happens when a Grid is used on a map of another layout. The first step of each call checks
// the layout, and fails if it isn't the map's.
part of rider_grid

// The Grid is from a map of another layout, and the step has changed nothing.
type WrongMap {}

// A panic inside a step that edits would end the whole program. So the step fails, and its caller
// comes here with no lock held, which ends only an isolated task.
fn WrongMap.stop(self) -> never { panic("this Grid was opened on another map") }
