// The tunes that come with the page, roughly from the easiest to the hardest.
import ./notation
import ./piece { Paces }
import ./puzzle { Puzzle }
import ./rack { Rack }
import ./tune { Tune }

pub const puzzles: List<Puzzle> = [
  Puzzle {
    id: "twinkle",
    title: "Twinkle, Twinkle",
    source: "French folk tune",
    advice: "Each ringer can only strike the notes that face them. Hang the bells so that no note is missed.",
    beats_a_minute: 104,
    paces: Paces { amber: 1, jade: 1 },
    first_rack: read_rack("C4/E4 F4/A4 D4/B3 G4/B4"),
    solution: read_rack("B4/G4 A4/F4 C4/E4 B3/D4"),
    tune: read_tune("""
      C4 C4 G4 G4 | A4 A4 G4:2
      F4 F4 E4 E4 | D4 D4 C4:2
      """),
  },
  Puzzle {
    id: "london-bridge",
    title: "London Bridge",
    source: "English singing game",
    advice: "Half a beat is too short to reach the next bell, so the ringers have to share quick notes.",
    beats_a_minute: 112,
    paces: Paces { amber: 1, jade: 1 },
    first_rack: read_rack("F4/D4 A4/C5 C4/E4 G4/B4"),
    solution: read_rack("C4/E4 D4/F4 B4/G4 A4/C5"),
    tune: read_tune("""
      G4:1.5 A4:0.5 G4 F4 | E4 F4 G4:2 | D4 E4 F4:2 | E4 F4 G4:2
      G4:1.5 A4:0.5 G4 F4 | E4 F4 G4:2 | D4:2 G4:2 | E4 C4:3
      """),
  },
  Puzzle {
    id: "ode-to-joy",
    title: "Ode to Joy",
    source: "Beethoven",
    advice: "Two notes that share a bell always go to different ringers.",
    beats_a_minute: 112,
    paces: Paces { amber: 1, jade: 1 },
    first_rack: read_rack("F4/D4 G3/B3 E4/G4 A3/C4"),
    solution: read_rack("E4/G4 D4/F4 A3/C4 B3/G3"),
    tune: read_tune("""
      D4 D4 E4 C4 | D4 E4:0.5 F4:0.5 E4 C4 | D4 E4:0.5 F4:0.5 E4 D4 | C4 D4 G3:2
      E4 E4 F4 G4 | G4 F4 E4 D4 | C4 C4 D4 E4 | D4:1.5 C4:0.5 C4:2
      """),
  },
  Puzzle {
    id: "sakura",
    title: "Sakura",
    source: "Japanese folk song",
    advice: "Two bells have an A, so both ringers could have one.",
    beats_a_minute: 84,
    paces: Paces { amber: 1, jade: 1 },
    first_rack: read_rack("D5/B4 E4/C4 C5/A4 B3/D4 F4/A4"),
    solution: read_rack("C5/A4 B4/D5 F4/A4 E4/C4 B3/D4"),
    tune: read_tune("""
      A4 A4 B4:2 | A4 A4 B4:2 | A4 B4 C5 B4
      A4 B4:0.5 A4:0.5 F4:2 | E4 C4 E4 F4 | E4 E4:0.5 C4:0.5 B3:2
      """),
  },
  Puzzle {
    id: "frere-jacques",
    title: "Frère Jacques",
    source: "French round",
    advice: "Amber is quicker here, and can reach the next bell in half a beat.",
    beats_a_minute: 112,
    paces: Paces { amber: 2, jade: 1 },
    first_rack: read_rack("A4/F4 G3/E3 B4/G4 B3/D4 C4/E4"),
    solution: read_rack("G4/B4 F4/A4 E4/C4 G3/E3 D4/B3"),
    tune: read_tune("""
      C4 D4 E4 C4 | C4 D4 E4 C4 | E4 F4 G4:2 | E4 F4 G4:2
      G4:0.5 A4:0.5 G4:0.5 F4:0.5 E4 C4 | G4:0.5 A4:0.5 G4:0.5 F4:0.5 E4 C4
      C4 G3 C4:2 | C4 G3 C4:2
      """),
  },
  Puzzle {
    id: "jasmine-flower",
    title: "Jasmine Flower",
    source: "Chinese folk song",
    advice: "Both are slow again. Share out the quick notes first, and then think about the order.",
    beats_a_minute: 76,
    paces: Paces { amber: 1, jade: 1 },
    first_rack: read_rack("A4/C5 B3/D4 G4/E4 C4/E4 G4/B4"),
    solution: read_rack("C4/E4 E4/G4 A4/C5 B3/D4 B4/G4"),
    tune: read_tune("""
      E4 E4:0.5 G4:0.5 A4:0.5 C5:0.5 C5:0.5 A4:0.5 | G4 G4:0.5 A4:0.5 G4:2 | G4 G4 G4 E4:0.5 G4:0.5
      A4 A4 G4:2 | E4 D4:0.5 E4:0.5 G4 E4:0.5 D4:0.5 | C4 C4:0.5 D4:0.5 C4:2
      """),
  },
  Puzzle {
    id: "auld-lang-syne",
    title: "Auld Lang Syne",
    source: "Scottish air",
    advice: "A bell that's seldom needed can hang at the far end.",
    beats_a_minute: 96,
    paces: Paces { amber: 1, jade: 1 },
    first_rack: read_rack("C4/E4 C5/A4 F3/A3 E4/G4 D4/B3 E3/G3"),
    solution: read_rack("A4/C5 G3/E3 C4/E4 E4/G4 B3/D4 F3/A3"),
    tune: read_tune("""
      G3 | C4:1.5 C4:0.5 C4 E4 | D4:1.5 C4:0.5 D4 E4 | C4:1.5 C4:0.5 E4 G4 | A4:3 A4
      G4:1.5 E4:0.5 E4 C4 | D4:1.5 C4:0.5 D4 E4:0.5 D4:0.5 | C4:1.5 A3:0.5 A3 G3 | C4:3
      """),
  },
  Puzzle {
    id: "greensleeves",
    title: "Greensleeves",
    source: "English ballad",
    advice: "Nine notes from five bells, so almost every turn changes two things.",
    beats_a_minute: 116,
    paces: Paces { amber: 1, jade: 1 },
    first_rack: read_rack("G♯4/E4 E5/C5 F5/D5 G4/B4 F♯4/A4"),
    solution: read_rack("F5/D5 C5/E5 B4/G4 F♯4/A4 E4/G♯4"),
    tune: read_tune("""
      A4 | C5:2 D5 | E5:1.5 F5:0.5 E5 | D5:2 B4
      G4:1.5 A4:0.5 B4 | C5:1.5 B4:0.5 A4 | G♯4:1.5 F♯4:0.5 G♯4 | A4:3
      """),
  },
  Puzzle {
    id: "korobeiniki",
    title: "Korobeiniki",
    source: "Russian folk song",
    advice: "This time Jade is the quick one.",
    beats_a_minute: 116,
    paces: Paces { amber: 1, jade: 2 },
    first_rack: read_rack("C5/A4 B4/G4 E5/G5 B4/D5 D5/F5 A5/C6"),
    solution: read_rack("G4/B4 A4/C5 E5/G5 D5/F5 C6/A5 B4/D5"),
    tune: read_tune("""
      E5 B4:0.5 C5:0.5 D5 C5:0.5 B4:0.5 | A4 A4:0.5 C5:0.5 E5 D5:0.5 C5:0.5
      B4:1.5 C5:0.5 D5 E5 | C5 A4 A4:2.5
      D5 F5:0.5 A5 G5:0.5 F5:0.5 | E5:1.5 C5:0.5 E5 D5:0.5 C5:0.5
      B4 B4:0.5 C5:0.5 D5 E5 | C5 A4 A4:2
      """),
  },
  Puzzle {
    id: "jesu-joy",
    title: "Jesu, Joy of Man's Desiring",
    source: "After Bach",
    advice: "This tune never pauses, so a ringer's only rest is while the other plays.",
    beats_a_minute: 168,
    paces: Paces { amber: 1, jade: 1 },
    first_rack: read_rack("C5/A4 G5/E5 D4/F♯4 F♯5/A5 B4/G4 D5/F♯5"),
    solution: read_rack("F♯5/A5 F♯4/D4 A4/C5 B4/G4 D5/F♯5 E5/G5"),
    tune: read_tune("""
      G4 A4 B4 | D5 C5 C5 | E5 D5 D5 | G5 F♯5 G5 | D5 B4 G4 | A4 B4 C5
      D5 E5 D5 | C5 B4 A4 | B4 G4 F♯4 | G4 A4 D4 | F♯4 A4 C5 | B4 A4 B4 G4:2
      """),
  },
  Puzzle {
    id: "mountain-king",
    title: "The Mountain King",
    source: "Grieg",
    advice: "Both ringers are quick, but the rack is long and the notes are short.",
    beats_a_minute: 84,
    paces: Paces { amber: 2, jade: 2 },
    first_rack: read_rack("C4/D♯4 D♯4/G4 D4/A♯3 F4/A4 C4/A3 G3/A♯3 B3/D♯4 E4/G4"),
    solution: read_rack("G4/D♯4 F4/A4 G4/E4 C4/A3 B3/D♯4 C4/D♯4 D4/A♯3 A♯3/G3"),
    tune: read_tune("""
      A3:0.5 B3:0.5 C4:0.5 D4:0.5 E4:0.5 C4:0.5 E4 | D♯4:0.5 B3:0.5 D♯4 D4:0.5 A♯3:0.5 D4
      A3:0.5 B3:0.5 C4:0.5 D4:0.5 E4:0.5 C4:0.5 E4:0.5 A4:0.5 | G4:0.5 E4:0.5 C4:0.5 E4:0.5 G4:2
      """),
  },
  Puzzle {
    id: "minuet",
    title: "Minuet in G",
    source: "Petzold",
    advice: "Very few racks can play this one. Begin with the runs, and find bells for Amber that are neighbors.",
    beats_a_minute: 100,
    paces: Paces { amber: 2, jade: 1 },
    first_rack: read_rack("A4/C5 E5/G5 F♯4/A4 G4/B4 G5/B5 G4/E4 F♯5/D5"),
    solution: read_rack("F♯4/A4 G4/E4 B4/G4 C5/A4 F♯5/D5 E5/G5 G5/B5"),
    tune: read_tune("""
      D5 G4:0.5 A4:0.5 B4:0.5 C5:0.5 | D5 G4 G4 | E5 C5:0.5 D5:0.5 E5:0.5 F♯5:0.5 | G5 G4 G4
      C5 D5:0.5 C5:0.5 B4:0.5 A4:0.5 | B4 C5:0.5 B4:0.5 A4:0.5 G4:0.5
      F♯4 G4:0.5 A4:0.5 B4:0.5 G4:0.5 | B4 A4:2
      """),
  },
]

pub fn find(id: Str) -> Puzzle? { puzzles.first_where(puzzle => puzzle.id == id) }

pub fn id_after(id: Str) -> Text? {
  index = try puzzles.find_where(puzzle => puzzle.id == id)
  puzzles.get(index + 1)?.id
}

fn read_rack(text: Str) -> Rack {
  Rack.parse(text) else panic("a rack in the songbook is misspelled")
}

fn read_tune(text: Str) -> Tune {
  notation.read(text) catch _ { panic("a tune in the songbook is misspelled") }
}
