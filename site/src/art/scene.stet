// Puts one frame together.
import browser
import ../rules/envelope { Envelope }
import ../rules/grid { Dip }
import ../rules/letter { Letter }
import ../stage/pose { Pose }
import ./basin { draw_basin_back, draw_basin_front, draw_room }
import ./cover { draw_cover, draw_stamps }
import ./drawing { Pen, layer }
import ./preview { draw_drops, draw_landings, draw_waterline }

// `seconds` moves the water and the steam.
pub data Scene { envelope: Envelope, pose: Pose, aim: Dip?, has_drops: Bool, seconds: F64 }

pub fn draw_scene(pen: Pen, letter: Letter, scene: Scene) {
  pose = scene.pose
  view = pose.view(F64(pen.canvas.width), F64(pen.canvas.height))
  scale = F64(pen.canvas.width) / view.width
  pen.set_transform(scale, 0, 0, scale, -view.x * scale, -view.y * scale)
  draw_room(pen, view, pose.sheet)
  draw_basin_back(pen, pose.sheet, scene.seconds)
  layer(pen, () => {
    pen.translate(0, pose.y)
    pen.rotate(pose.angle)
    pen.translate(-pose.sheet.width / 2.0, -pose.sheet.height / 2.0)
    draw_envelope(pen, letter, scene)
  })

  draw_basin_front(pen, pose.sheet, scene.seconds)
}

fn draw_envelope(pen: Pen, letter: Letter, scene: Scene) {
  draw_cover(pen, letter, scene.pose)
  if scene.aim is some(dip) { draw_landings(pen, scene.envelope, dip) }
  draw_stamps(pen, letter, scene.pose)
  if scene.aim is some(dip) { draw_waterline(pen, scene.envelope, dip) }
  if scene.has_drops {
    draw_drops(pen, scene.envelope.sheet, scene.aim, scene.seconds)
  }
}
