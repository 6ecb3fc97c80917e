import ./piece { Pace, Paces, Piece }
import ./rack { Rack }
import ./tune { Tune }

pub fn rack_of(text: Str) -> Rack { Rack.parse(text) else panic("that isn't a rack") }

pub fn piece_of(bells: Str, notes: Str, amber: Pace = 1, jade: Pace = 1) -> Piece {
  tune = Tune.parse(notes) else panic("that isn't a tune")
  Piece { rack: rack_of(bells), tune, paces: Paces { amber, jade } }
}
