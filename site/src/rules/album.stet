// The album's envelopes, from the easiest to the hardest. The first six each teach one rule.
import ./letter { Letter }
import ./puzzle { Puzzle }
import ./sketch { read_dips, read_envelope }

pub const letters: List<Letter> = [
  Letter {
    title: "First Flight",
    note: "Pull the bottom drop up by two squares, and let go. The Balloon will come loose and float until it's clear of the water.",
    address: ("Miss Ada Finch", "4 Larkspur Lane, Bath"),
    puzzle: read_puzzle(
      """
        ......
        ..###.
        .B....
        .B....
        """,
      "B1",
      1,
      "bottom 2",
    ),
  },
  Letter {
    title: "Any Side Up",
    note: "Any edge can go into the water, and stamps float away from that edge. Wetting one square of a stamp is enough.",
    address: ("Mr. Tobias Wick", "The Lamp House, Lundy"),
    puzzle: read_puzzle(
      """
        ......
        ..WW..
        L###..
        L.....
        """,
      "W1 L1",
      1,
      "left 1, bottom 3",
    ),
  },
  Letter {
    title: "Shunting",
    note: "A rising stamp pushes any loose stamps that are above it, even past the waterline.",
    address: ("The Stationmaster", "Little Dribbling Halt"),
    puzzle: read_puzzle(
      """
        EE....
        ...CP.
        ..###.
        ......
        """,
      "E1 P1 C1",
      1,
      "right 4, left 2",
    ),
  },
  Letter {
    title: "Stubborn Gum",
    note: "The number on a stamp is how many soakings it still needs. Once it has floated, it needs them all again.",
    address: ("Dr. Imogen Pike", "12 Harbour Row, Whitby"),
    puzzle: read_puzzle(
      """
        ......
        ...WW.
        ..###.
        EE....
        """,
      "W1 E2",
      1,
      "top 4, left 1",
    ),
  },
  Letter {
    title: "Caught Underneath",
    note: "A loose stamp can't pass one that's still stuck. Use the Butterfly as a stop.",
    address: ("Signora L. Bellini", "Via dei Limoni, Napoli"),
    puzzle: read_puzzle(
      """
        ..VVB.
        ....B.
        .###Y.
        ......
        """,
      "V1 B1 Y3",
      1,
      "left 5, top 2",
    ),
  },
  Letter {
    title: "Mind the Ink",
    note: "This address can stand one wetting and no more, so save it for the dip that needs it.",
    address: ("Mevrouw de Vries", "Tulpstraat 9, Haarlem"),
    puzzle: read_puzzle(
      """
        ....TP
        ....T.
        .###Y.
        ......
        """,
      "T2 Y1 P1",
      1,
      "top 1, right 2, bottom 3",
    ),
  },
  Letter {
    title: "Sealed Orders",
    note: "The Captain's orders were to wait for further orders. These are they.",
    address: ("Capt. Horatio Bream", "H.M.S. Patience, Malta"),
    puzzle: read_puzzle(
      """
        ...C..
        SS..A.
        SS###.
        ......
        """,
      "S1 A2 C1",
      1,
      "left 2, top 2, right 4",
    ),
  },
  Letter {
    title: "Not a Drop",
    note: "Written in lamp soot and tea. One wetting would be the end of it.",
    address: ("Mrs. Morag Sinclair", "North Light, Fair Isle"),
    puzzle: read_puzzle(
      """
        LWW..A
        L.....
        ..###.
        ......
        """,
      "L2 W1 A2",
      0,
      "top 1, left 2, right 1",
    ),
  },
  Letter {
    title: "Par Avion",
    note: "Dropped from a great height, and delivered to the wrong garden.",
    address: ("Mlle. Odile Marchand", "8 rue du Ciel, Annonay"),
    puzzle: read_puzzle(
      """
        ZZZ...
        ......
        .B###.
        .B..M.
        """,
      "Z1 B3 M2",
      2,
      "left 2, top 4, bottom 2",
    ),
  },
  Letter {
    title: "Seed Catalog",
    note: "It still rattles a little when you shake it.",
    address: ("Mr. Barnaby Root", "The Potting Shed, Kew"),
    puzzle: read_puzzle(
      """
        ......B
        ......B
        .###...
        ....TP.
        ....TY.
        """,
      "T2 Y2 P1 B1",
      1,
      "top 4, right 3, right 2",
    ),
  },
  Letter {
    title: "Long Voyage",
    note: "Three years at sea, to say that he'd be home by spring.",
    address: ("Mrs. Hester Coffin", "Orange St., Nantucket"),
    puzzle: read_puzzle(
      """
        .L.....
        .L.....
        .AMWW..
        ...###.
        .......
        """,
      "W2 L1 A1 M3",
      1,
      "top 3, bottom 3, left 3, top 1",
    ),
  },
  Letter {
    title: "Harbour Dues",
    note: "A final demand, beautifully franked.",
    address: ("The Harbourmaster", "Custom House, Falmouth"),
    puzzle: read_puzzle(
      """
        ....A..
        L..WW..
        LSS....
        .SS###.
        .......
        """,
      "S2 L1 W3 A2",
      2,
      "top 3, left 2, right 4, bottom 4",
    ),
  },
  Letter {
    title: "Mountain Railway",
    note: "It came down the mountain backward, as all the trains there do.",
    address: ("Sr. Mateo Quiroga", "Estación de Riobamba"),
    puzzle: read_puzzle(
      """
        .......
        .......
        P.###..
        .VV....
        EE...C.
        """,
      "E2 V3 C2 P1",
      1,
      "top 5, left 2, left 2, right 2",
    ),
  },
  Letter {
    title: "All One Gum",
    note: "Every stamp has the same glue, so you'll have to put them out of step yourself.",
    address: ("Prof. Elsa Lindqvist", "Observatoriet, Uppsala"),
    puzzle: read_puzzle(
      """
        ...ZZZ.
        ..B..Y.
        .MB....
        ..###..
        .......
        """,
      "Z2 B2 M2 Y2",
      2,
      "left 6, right 2, left 5, top 2",
    ),
  },
  Letter {
    title: "Night Mail",
    note: "Written in elderberry juice. Keep the address out of the water altogether.",
    address: ("Miss Minerva Tawny", "Hollow Oak, Selborne"),
    puzzle: read_puzzle(
      """
        ...MOOT
        ..P.OOT
        .....Y.
        .###...
        .......
        """,
      "O1 T3 M2 P1 Y2",
      0,
      "top 1, top 2, right 2, right 2",
    ),
  },
  Letter {
    title: "Gone to Sea",
    note: "It's from an owl, and mentions a pussycat and a five-pound note.",
    address: ("Mr. Edward Lear", "Villa Emily, San Remo"),
    puzzle: read_puzzle(
      """
        ...OO..
        ..AOOC.
        .......
        .###SS.
        ....SS.
        """,
      "S3 O2 C3 A1",
      2,
      "top 1, top 3, left 6, right 3, bottom 2",
    ),
  },
  Letter {
    title: "Tall Stories",
    note: "The sender claims to have posted it from the Moon.",
    address: ("Baron Münchhausen", "Bodenwerder, Hannover"),
    puzzle: read_puzzle(
      """
        .....LM
        .....L.
        .....CT
        .###B.T
        ....B..
        """,
      "L2 T2 B3 C1 M1",
      1,
      "right 3, right 3, top 3, top 1, bottom 2",
    ),
  },
  Letter {
    title: "Redirected",
    note: "It followed him for eighty days, and missed him every time.",
    address: ("Mr. Phileas Fogg", "7 Savile Row, London"),
    puzzle: read_puzzle(
      """
        VV...P.
        EE...WW
        ..A###.
        .......
        .......
        """,
      "W3 E2 V2 A1 P2",
      2,
      "left 3, top 2, bottom 4, left 1, right 4",
    ),
  },
  Letter {
    title: "Small Change",
    note: "The post office had run out of everything but the little ones.",
    address: ("Miss Penny Farthing", "2 Mint Street, Lincoln"),
    puzzle: read_puzzle(
      """
        ....YPA
        C......
        ...###.
        .M.....
        .......
        """,
      "C3 A2 M1 P1 Y2",
      2,
      "top 2, right 4, bottom 4, left 3, top 1",
    ),
  },
  Letter {
    title: "Diplomatic Bag",
    note: "Hardly anything in it will move until it has been asked twice.",
    address: ("His Excellency", "The Legation, Lisboa"),
    puzzle: read_puzzle(
      """
        .SS..C.
        .SS....
        ...AZZZ
        B.###..
        B......
        """,
      "Z2 S3 B2 C3 A1",
      2,
      "left 1, right 5, right 2, bottom 3, top 2, left 2",
    ),
  },
  Letter {
    title: "Invisible Ink",
    note: "The address would very much like to disappear. Don't let it.",
    address: ("Mr. Smith (so called)", "Poste Restante, Tangier"),
    puzzle: read_puzzle(
      """
        ....WW.
        LVV..M.
        LA.....
        ..###..
        .......
        """,
      "W1 L2 V3 M3 A1",
      0,
      "left 1, left 2, right 2, top 2, left 2, right 2",
    ),
  },
  Letter {
    title: "Family Reunion",
    note: "Six aunts each insisted on adding a stamp.",
    address: ("All the Pemberleys", "Great Crowding, Kent"),
    puzzle: read_puzzle(
      """
        CP.....
        T......
        T..###.
        ..YEEOO
        .....OO
        """,
      "O3 E1 T3 P2 Y1 C2",
      2,
      "top 1, left 3, right 5, bottom 2, left 1, bottom 3",
    ),
  },
  Letter {
    title: "Dead Letter",
    note: "Forty years behind a radiator have done the glue no good at all.",
    address: ("The Present Occupier", "Last House, Land's End"),
    puzzle: read_puzzle(
      """
        L..ZZZ.
        L...EE.
        .###...
        .....B.
        .....BM
        """,
      "Z2 E3 L2 B1 M3",
      2,
      "bottom 1, right 2, right 2, right 3, top 1, left 5, bottom 3",
    ),
  },
  Letter {
    title: "The Crown Jewel",
    note: "This one is addressed to you.",
    address: ("The Collector", "By the Basin, At Home"),
    puzzle: read_puzzle(
      """
        CL.T.SS
        .L.T.SS
        .....A.
        ..###..
        ....WW.
        """,
      "S2 W2 L2 T1 C2 A1",
      2,
      "top 3, left 2, right 2, right 5, top 1, bottom 1, bottom 2",
    ),
  },
]

fn read_puzzle(sketch: Str, glues: Str, ink: Int, route: Str) -> Puzzle {
  start = read_envelope(sketch, glues, ink) else panic("a sketch can't be read")
  dips = read_dips(route) else panic("a route can't be read")
  Puzzle.of(start, dips) else panic("a route is illegal, or spoils the address")
}
