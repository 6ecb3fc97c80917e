// Casts bells for a song. This can take a long time, so the page runs it in a worker.
import ./conditions { Conditions, Room }
import ./rack { Rack }
import ./solver
import ./song { Song }

// A rack of so many bells or fewer, on which no note is missed.
pub fn rack_for(song: Song, room: Room) -> Rack? {
  conditions = Conditions(song, room)
  conditions.rack_from(try solver.solve(conditions.clauses))
}
