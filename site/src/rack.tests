import ./helpers { rack_of }

test "turning a bell swaps its notes, and turning it again puts them back" {
  var rack = rack_of("C4/E4 D4/F4")
  rack.turn(1)
  expect rack == rack_of("C4/E4 F4/D4")
  expect rack.places.map(hung => pitch.name(hung.facing(:amber))) == ["C4", "F4"]
  expect rack.places.map(hung => pitch.name(hung.facing(:jade))) == ["E4", "D4"]
  rack.turn(1)
  expect rack == rack_of("C4/E4 D4/F4")
}

test "a bell moves either way, and the others slide along" {
  var rack = rack_of("C4/E4 F4/D4 G4/B4")
  rack.move(0, 2)
  expect rack == rack_of("F4/D4 G4/B4 C4/E4")
  rack.move(1, 0)
  expect rack == rack_of("G4/B4 F4/D4 C4/E4")
}

test "a bell needs two notes that are a third apart" {
  expect Rack.parse(each("C4", "C4/C4", "C4/G4", "C4/X")) is none
}

test "a rack can't be rehung with a bell missing, doubled or retuned" {
  var rack = rack_of("C4/E4 D4/F4")
  rack.rehang(rack_of(each("C4/E4", "C4/E4 E4/C4", "C4/E4 D4/F♯4", "C4/E4 D4/F4 D4/F4")).places)
  expect rack == rack_of("C4/E4 D4/F4")
  rack.rehang(rack_of("F4/D4 C4/E4").places)
  expect rack == rack_of("F4/D4 C4/E4")
}
