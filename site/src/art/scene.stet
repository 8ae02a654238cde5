// Puts one frame together.
import browser
import ../rules/envelope { Envelope }
import ../rules/grid { Dip }
import ../rules/letter { Letter }
import ../stage/pose { Pose, half_height }
import ./basin { draw_basin_back, draw_basin_front, draw_room }
import ./cover { draw_cover, draw_stamps }
import ./drawing { Pen, fill, layer, set_shadow, stroke }
import ./preview { draw_drops, draw_landings, draw_waterline, outline_landings }

// `seconds` moves the water and the steam.
pub data Scene { envelope: Envelope, pose: Pose, aim: Dip?, has_drops: Bool, seconds: F64 }

pub fn draw_scene(pen: Pen, letter: Letter, scene: Scene) {
  pose = scene.pose
  view = pose.view(F64(pen.canvas.width), F64(pen.canvas.height))
  scale = F64(pen.canvas.width) / view.width
  pen.set_transform(scale, 0, 0, scale, -view.x * scale, -view.y * scale)
  draw_room(pen, view, pose.sheet)
  draw_basin_back(pen, pose.sheet, scene.seconds)
  layer(pen, () => {
    pen.translate(0, pose.y)
    pen.rotate(pose.angle)
    pen.translate(-pose.sheet.width / 2.0, -pose.sheet.height / 2.0)
    draw_envelope(pen, letter, scene)
  })

  if pose.grip > 0.0 { draw_tongs(pen, pose) }
  draw_basin_front(pen, pose.sheet, scene.seconds)
}

fn draw_envelope(pen: Pen, letter: Letter, scene: Scene) {
  draw_cover(pen, letter, scene.pose)
  if scene.aim is some(dip) { draw_landings(pen, scene.envelope, dip) }
  draw_stamps(pen, letter, scene.pose)
  if scene.aim is some(dip) {
    draw_waterline(pen, scene.envelope, dip)
    outline_landings(pen, scene.envelope, dip)
  }

  if scene.has_drops {
    draw_drops(pen, scene.envelope.sheet, scene.aim, scene.seconds)
  }
}

// The tongs come down from above, and close on whichever edge ends up at the top.
fn draw_tongs(pen: Pen, pose: Pose) {
  layer(pen, () => {
    pen.translate(0, pose.y - half_height(pose.sheet, pose.angle) - 700.0 * (1.0 - pose.grip))
    pen.global_alpha = pose.grip
    set_shadow(pen, "#00000080", 8.0, 3.0)
    fill(pen, Path2D("M-16 1h32q5 0 4-8L8-46L17-900h-34L-8-46L-20-7q-1 8 4 8z"), "#d9b764")
    stroke(pen, Path2D("M-3-44L-7-900"), "#fff3c4", 2.5)
  })
}
