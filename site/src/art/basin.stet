// Draws the room, and the glass basin. The envelope goes between the basin's back and its front.
import browser
import ./drawing { Area, Pen, disc, fill, scatter, stroke }

const rim = -46.0

// It's big enough to take the whole of this sheet, either way up.
fn basin_for(sheet: Area) -> Area {
  Area {
    x: -sheet.width / 2.0 - 72.0,
    y: rim,
    width: sheet.width + 144.0,
    height: sheet.width + 100.0,
  }
}

fn outline(basin: Area) -> Path2D {
  path = Path2D()
  path.round_rect(basin.x, basin.y, basin.width, basin.height, [0, 0, 190, 190])
  path
}

pub fn draw_room(pen: Pen, view: Area, sheet: Area) {
  lamplight = pen.create_radial_gradient(0, -320, 60, 0, -200, 1000)
  lamplight.add_color_stop(0, "#3f6659")
  lamplight.add_color_stop(1, "#142825")
  pen.fill_style = lamplight
  pen.fill(view.inset(-5.0).path())

  stripes = Path2D()
  reach = (view.width / 180.0).to_int_clamped() + 1
  for n in -reach..=reach {
    stripes.rect(F64(n) * 90.0 - 17.0, view.y, 34, view.height)
    stripes.rect(F64(n) * 90.0 + 44.0, view.y, 2, view.height)
  }

  fill(pen, stripes, "#f3e3b509")
  desk = Area { ..view, y: rim + basin_for(sheet).height + 4.0 }
  fill(pen, desk.path(), "#3a2619")
  fill(pen, Area { ..desk, height: 18.0 }.path(), "#6a4629")
}

pub fn draw_basin_back(pen: Pen, sheet: Area, seconds: F64) {
  basin = basin_for(sheet)
  draw_steam(pen, basin, seconds)
  fill(pen, outline(basin), "#d9f6f41c")
  depths = pen.create_linear_gradient(0, 0, 0, basin.height)
  depths.add_color_stop(0, "#3aa3b4c0")
  depths.add_color_stop(1, "#14506ed0")
  pen.fill_style = depths
  pen.fill(water(basin, -6.0, 2.0 - seconds * 0.8))
}

pub fn draw_basin_front(pen: Pen, sheet: Area, seconds: F64) {
  basin = basin_for(sheet)
  fill(pen, water(basin, 0.0, seconds), "#4cc0d84a")
  stroke(pen, surface(basin, 0.0, seconds), "#e4fbffd0", 3.0)
  draw_bubbles(pen, basin, seconds)
  stroke(pen, outline(basin), "#dff7f580", 8.0)
  gleam = Area { x: basin.x + 22.0, y: 30.0, width: 14.0, height: basin.height - 300.0 }
  fill(pen, gleam.path(radius: 7.0), "#ffffff38")
  fill(pen, Area { ..gleam, x: gleam.x + 22.0, width: 5.0 }.path(radius: 3.0), "#ffffff28")
  lip = Area { x: basin.x - 11.0, y: rim - 5.0, width: basin.width + 22.0, height: 10.0 }
  fill(pen, lip.path(radius: 5.0), "#e8faf870")
}

fn surface(basin: Area, level: F64, seconds: F64) -> Path2D {
  path = Path2D()
  for step in 0..=60 {
    x = basin.x + basin.width * F64(step) / 60.0
    path.line_to(
      x,
      level + 2.6 * (x / 52.0 + seconds * 1.7).sin() + 1.6 * (x / 29.0 - seconds).sin(),
    )
  }

  path
}

fn water(basin: Area, level: F64, seconds: F64) -> Path2D {
  path = surface(basin, level, seconds)
  floor = basin.y + basin.height
  path.arc_to(-basin.x, floor, 0, floor, 190)
  path.arc_to(basin.x, floor, basin.x, 0, 190)
  path
}

fn draw_bubbles(pen: Pen, basin: Area, seconds: F64) {
  for n in 0..44 {
    risen = (scatter(n) + seconds * (0.03 + 0.05 * scatter(n + 50))).floor_mod(1.0)
    x = (scatter(n + 100) - 0.5) * (basin.width - 150.0) + 6.0 * (seconds * 2.0 + F64(n)).sin()
    y = 12.0 + (1.0 - risen) * (basin.height - 120.0)
    stroke(pen, disc(x, y, 2.0 + 4.0 * scatter(n + 150)), "#eaffff80", 1.4)
  }
}

fn draw_steam(pen: Pen, basin: Area, seconds: F64) {
  for n in 0..14 {
    age = (scatter(n + 200) + seconds * 0.11).floor_mod(1.0)
    x = basin.x + basin.width * (F64(n) + 0.5) / 14.0 + 40.0 * (age * 5.0 + F64(n)).sin()
    (y, radius) = (-330.0 * age, 45.0 + 75.0 * age)
    puff = pen.create_radial_gradient(x, y, 0, x, y, radius)
    puff.add_color_stop(0, "rgb(255 255 255 / {(0.5 * age * (1.0 - age)).to_fixed(3)})")
    puff.add_color_stop(1, "rgb(255 255 255 / 0)")
    pen.fill_style = puff
    pen.fill(disc(x, y, radius))
  }
}
