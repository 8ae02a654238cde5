import browser
import ../art/album_page { paint_picture }
import ../rules/puzzle { Puzzle }

// `width` is in the canvas's own pixels. It doesn't follow its puzzle, so give it a key if that
// changes.
pub view Picture(puzzle: Puzzle, width: Int, has_stamps: Bool = true, ...canvas) {
  // A browser wipes a canvas when it loses the GPU, and says when it can be painted again.
  fn keep_painted(canvas: HTMLCanvasElement) {
    paint_picture(canvas, puzzle, has_stamps)
    canvas.on_contextrestored(_ => paint_picture(canvas, puzzle, has_stamps))
  }

  <canvas
    class="picture"
    width={width}
    height={width * 5 / 7}
    on.mount={keep_painted(element)}
    ...
  ></canvas>
}
