// A tune of the player's own, with all that they choose about it, before it has any bells.
import ./piece { Paces, Piece }
import ./rack { Rack }
import ./tune { Tune, ticks_per_beat }

pub const longest_title = 40
pub const most_beats = 64
pub const most_ticks = most_beats * ticks_per_beat
pub const slowest_tempo = 40
pub const quickest_tempo = 200
pub const quickest_pace = 2
pub const most_bells = 8

// They're C3 and C6.
const lowest_note = 48
const highest_note = 84

pub type Title = Text where 1 <= it.char_count() <= longest_title
pub type Tempo = Int where slowest_tempo <= it <= quickest_tempo
pub type SongPaces = Paces where it.amber <= quickest_pace and it.jade <= quickest_pace

pub type Melody = Tune
  where 1 <= it.ticks.size <= most_ticks
    and it.ticks[0] is not none
    and it.ticks.all(due => due is not some(note) or is_in_range(note))

pub data Song { title: Title, tune: Melody, beats_a_minute: Tempo, paces: SongPaces }

pub fn Song.played_on(self, rack: Rack) -> Piece { Piece { rack, tune: @tune, paces: @paces } }

pub fn is_in_range(note: Int) -> Bool { lowest_note <= note <= highest_note }
