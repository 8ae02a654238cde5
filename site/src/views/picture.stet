import browser
import ../art/album_page { paint_picture }
import ../rules/puzzle { Puzzle }

// `width` is in the canvas's own pixels. It's painted once, so give it a key if the puzzle changes.
pub view Picture(puzzle: Puzzle, width: Int, has_stamps: Bool = true, ...canvas) {
  <canvas
    class="picture"
    width={width}
    height={width * 5 / 7}
    on.mount={paint_picture(element, puzzle, has_stamps)}
    ...
  ></canvas>
}
