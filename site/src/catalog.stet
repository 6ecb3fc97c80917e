// Which tune an id names: one of the twelve, an air, or a tune of the player's own.
import ./address
import ./composer
import ./puzzle { Puzzle }
import ./song { Title }
import ./songbook

pub type Entry = in_songbook(Puzzle) | air(number: Int) | own(title: Title, bells: Int)

// It's much quicker than `find`, since it composes no air and tries no rack.
pub fn look_up(id: Str) -> Entry? {
  if songbook.find(id) is some(puzzle) { return :in_songbook(puzzle) }
  if composer.number_of(id) is some(number) { return :air(number) }
  (title, bells) = try address.summary(id)
  :own(title, bells)
}

pub fn find(id: Str) -> Puzzle? {
  match try look_up(id) {
    :in_songbook(puzzle) => puzzle
    :air(number) => composer.compose(number)
    :own(_, _) => address.find(id)
  }
}
