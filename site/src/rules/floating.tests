import ./model { Scatter, Side, scattered, squares, whole_rise }

const sheet = Rect(0, 0, 6, 6)

fn loose(place: Rect) -> Stamp { Stamp { design: :crown, place, glue: 1, soakings_left: 0 } }

fn stuck(place: Rect) -> Stamp { Stamp(:crown, place, 1) }

// Dips the bottom edge, and gives the top row of each stamp in each frame.
fn rows(stamps: [Stamp], depth: Int) -> List<List<Int>> {
  frames = float(stamps, Bath { sheet, dip: Dip { edge: :bottom, depth } })
  frames.map(frame => frame.map(stamp => stamp.place.top))
}

test "a loose stamp rises until it's clear of the water" {
  expect rows([loose(Rect(0, 4, 1, 2))], 3) == [[4], [3], [2], [1]]
}

test "it stops at the top of a sheet that's right under" {
  expect rows([loose(Rect(0, 2, 1, 1))], 6) == [[2], [1], [0]]
}

test "it catches under a stuck stamp by one corner, and slips past one that's alongside" {
  expect rows([loose(Rect(0, 5, 2, 1)), stuck(Rect(1, 3, 2, 1))], 4) == [[5, 3], [4, 3]]
  expect rows([loose(Rect(0, 5, 1, 1)), stuck(Rect(1, 4, 2, 1))], 2) == [[5, 4], [4, 4], [3, 4]]
}

test "a stamp waits at the waterline until another pushes it higher" {
  stamps = [loose(Rect(0, 5, 1, 1)), loose(Rect(0, 3, 1, 1))]
  expect rows(stamps, 3) == [[5, 3], [4, 2], [3, 2], [2, 1]]
}

test "a stamp that's caught holds back those under it, but not one that's over it" {
  (pusher, caught) = (loose(Rect(0, 5, 1, 1)), loose(Rect(0, 4, 2, 1)))
  (rider, anchor) = (loose(Rect(0, 3, 1, 1)), stuck(Rect(1, 3, 1, 1)))
  expect rows([pusher, caught, rider, anchor], 3) == [[5, 4, 3, 3], [5, 4, 2, 3]]
}

test "floating agrees with the model" (width: Side, height: Side, tries: Scatter, edge: Edge) {
  paper = Rect(0, 0, width, height)
  stamps = scattered(tries, paper).map(stamp => {
    if stamp.glue == 3 { stuck(stamp.place) } else { loose(stamp.place) }
  })

  for depth in 1..=paper.span(edge) {
    bath = Bath { sheet: paper, dip: Dip { edge, depth } }
    frames = float(stamps, bath)
    for i, stamp in stamps {
      rise = whole_rise(stamp, stamps, bath)
      expect squares(frames[frames.size - 1][i].place, bath)
        == squares(stamp.place, bath).map(((lane, level)) => (lane, level + rise))
    }
  }
}
