// The picture on each stamp, as SVG paths about the stamp's middle.
import ../rules/stamp { Design }

// A stamp is printed in one color, so its picture is made of bare paper, a pale haze and dark ink.
pub type Mark = haze(Text) | paper(Text) | ink(Text) | paper_line(Text) | ink_line(Text)

pub table color_of(design: Design) -> Str {
  :crown      => "#b9282f"
  :anchor     => "#1f4587"
  :moon       => "#5a41a3"
  :pear       => "#74931f"
  :butterfly  => "#dd7318"
  :lighthouse => "#11827c"
  :tulip      => "#cb3f7c"
  :balloon    => "#c9900c"
  :whale      => "#2b83c4"
  :engine     => "#2c6b3a"
  :volcano    => "#b04a22"
  :ship       => "#76294f"
  :owl        => "#6b4a2c"
  :zeppelin   => "#4d6578"
}

pub fn marks_of(design: Design) -> List<Mark> {
  match design {
    :crown => crown
    :anchor => anchor
    :moon => moon
    :pear => pear
    :butterfly => butterfly
    :lighthouse => lighthouse
    :tulip => tulip
    :balloon => balloon
    :whale => whale
    :engine => engine
    :volcano => volcano
    :ship => ship
    :owl => owl
    :zeppelin => zeppelin
  }
}

fn dot(x: Int, y: Int, radius: Int) -> Text { "M{x} {y - radius}a{radius} {radius} 0 1 0 .01 0z" }

fn star(x: Int, y: Int, reach: Int) -> Text {
  "M{x} {y - reach}Q{x} {y} {x + reach} {y}Q{x} {y} {x} {y + reach}"
    + "Q{x} {y} {x - reach} {y}Q{x} {y} {x} {y - reach}"
}

fn cloud(x: Int, y: Int) -> Text { "M{x} {y}a6 6 0 0 1 3-11a9 9 0 0 1 17-1a6 6 0 0 1 3 12z" }

fn waves(x: Int, y: Int, count: Int) -> Text { "M{x} {y}" + "q7 6 14 0".repeat(count) }

const crown: List<Mark> = [
  :haze(dot(0, 0, 31)),
  :paper("M-19 10L-24-11L-10 0L0-17L10 0L24-11L19 10zM-19 13h38v8h-38z"),
  :paper(dot(-24, -13, 3) + dot(0, -20, 4) + dot(24, -13, 3)),
  :ink(dot(-11, 17, 2) + dot(0, 17, 2) + dot(11, 17, 2) + "M0-4l3 5l-3 5l-3-5z"),
]

const anchor: List<Mark> = [
  :haze(waves(-42, 8, 6) + "V40H-42z"),
  :paper(
    "M-27 9L-22-3L-12 6L-17 7Q-13 18 0 19Q13 18 17 7L12 6L22-3L27 9L23 8Q18 24 0 28Q-18 24-23 8z"
  ),
  :paper("M-3-16h6v38h-6zM-13-11h26v5h-26z"),
  :paper(dot(0, -21, 7)),
  :ink(dot(0, -21, 3)),
]

const moon: List<Mark> = [
  :haze(dot(0, 0, 31)),
  :paper("M0-25A25 25 0 1 0 23 10A20 20 0 0 1 0-25z"),
  :paper(star(12, -5, 8) + star(-27, -27, 4) + star(27, 27, 4)),
  :ink_line("M-19-3q3 3 7 1M-11 12q5 4 9 2"),
]

const pear: List<Mark> = [
  :haze("M0-36L36 0L0 36L-36 0z"),
  :paper("M0-17C10-17 8-5 15 3C25 16 14 28 0 28C-14 28-25 16-15 3C-8-5-10-17 0-17z"),
  :paper("M-1-21Q-9-33-22-25Q-12-15-1-21z"),
  :paper_line("M0-16q-1-7 4-12"),
  :ink_line("M11 9q3 9-5 13"),
]

const butterfly: List<Mark> = [
  :haze(dot(0, 0, 31)),
  :paper(
    "M3 0C8-20 30-24 28-9Q27 2 15 4C29 12 14 33 3 10zM-3 0C-8-20-30-24-28-9Q-27 2-15 4C-29 12-14 33-3 10z"
  ),
  :ink(
    dot(19, -9, 4)
      + dot(-19, -9, 4)
      + dot(13, 13, 2)
      + dot(-13, 13, 2)
      + "M0-11q6 8 0 31q-6-23 0-31z"
  ),
  :paper_line("M-1-11q-1-9-6-13M1-11q1-9 6-13"),
]

const lighthouse: List<Mark> = [
  :haze("M0-46L-40-66V-28zM0-46L40-66V-28z" + waves(-42, 46, 6) + "V90H-42z"),
  :paper("M-9-32H9L17 52H-17zM-14-38h28v5h-28zM-7-53h14v14h-14zM-11-54L0-68L11-54z"),
  :ink(
    "M-11-12L10-20L11-7L-12 1zM-14 20L13 10L14 24L-15 34zM-4 52v-9a4 4 0 0 1 8 0v9z"
      + dot(0, -46, 4)
  ),
  :ink("M-32 66L-22 51H21L33 66z"),
  :paper_line("M-31-10q4-4 7 0q3-4 7 0M19 4q3-3 6 0q3-3 6 0"),
]

const tulip: List<Mark> = [
  :haze("M-30 62V-44a30 30 0 0 1 60 0V62z"),
  :paper("M-20-56L-9-45L0-62L9-45L20-56C26-24 14-12 0-12C-14-12-26-24-20-56z"),
  :paper("M-2-13h4V62h-4z"),
  :paper("M-3 60Q-28 42-26 0Q-6 22-3 60zM3 60Q28 46 26 12Q8 28 3 60z"),
  :ink_line("M-9-45Q4-32 2-14M9-45Q3-39 0-32M-7 50Q-18 34-21 16M8 51Q17 40 21 26"),
]

const balloon: List<Mark> = [
  :haze(cloud(-38, 40) + cloud(12, 60) + cloud(-32, -68) + cloud(20, 22)),
  :paper("M-8 14C-14 0-30-12-30-32A30 30 0 0 1 30-32C30-12 14 0 8 14z"),
  :ink("M0-62C-30-50-20-14-6 14H-3C-10-18-14-48 0-62C30-50 20-14 6 14H3C10-18 14-48 0-62z"),
  :paper_line("M-8 14L-7 32M8 14L7 32M0 14V32"),
  :paper("M-10 31h20l-2 15h-16z"),
  :ink_line("M-7 36h14M-6 41h12"),
]

const whale: List<Mark> = [
  :haze(waves(-91, 8, 13) + "V40H-91z"),
  :paper(
    "M-62 4C-62-18-26-18 0-8C20 0 34 4 42-8Q30-12 30-24Q42-22 46-15Q52-22 64-20Q60-8 51-7C46 16 14 20-30 20Q-62 20-62 4z"
  ),
  :ink(dot(-42, 0, 2) + "M-24 9q4 12 17 11q-2-9-8-12z"),
  :ink_line("M-61 8q14 5 26 0"),
  :paper_line("M-42-15q-1-13-11-11M-42-15q1-13 11-11M-42-15v-15"),
]

const engine: List<Mark> = [
  :haze(dot(-34, -28, 6) + dot(-20, -29, 8) + dot(-2, -31, 10) + dot(20, -36, 12)),
  :paper(
    "M-46-10H-43L-46-23H-32L-35-10H-16a7 8 0 0 1 14 0H10V-19H6V-23H38V-19H35V8H39V-7H66V12H-48L-62 19L-50 4z"
  ),
  :ink("M16-17h13v10h-13z" + dot(20, 11, 11) + dot(-5, 11, 11) + dot(-33, 14, 8) + dot(53, 14, 8)),
  :paper_line(
    dot(20, 11, 9) + dot(-5, 11, 9) + dot(-33, 14, 6) + dot(53, 14, 6) + "M-22 11H20M-76 21H76"
  ),
]

const volcano: List<Mark> = [
  :haze(
    dot(-52, -10, 15) + "M10 22L48-6L90 22z" + dot(2, -25, 6) + dot(15, -28, 8) + dot(32, -30, 9)
  ),
  :ink("M-72 22Q-30 12-10-17H8Q28 12 70 22z"),
  :paper("M-10-17H8Q14-7 24 2L12-1L7 8L-1-1L-11 8L-14-1L-26 2Q-16-7-10-17z"),
  :paper_line("M-72 21Q-30 12-10-17H8Q28 12 70 21M-7-22l-5-7M-1-23v-8M5-22l5-7"),
]

const ship: List<Mark> = [
  :haze(dot(0, -8, 66)),
  :paper("M-62 26H30L34 18H58Q54 42 42 52H-36Q-52 42-62 26z"),
  :paper_line("M-16 26V-66M24 26V-54M-78 18L-58 28M-76 18L-16-62M24-50L58 18"),
  :paper("M-36-16H4Q-4 2 4 20H-36Q-44 2-36-16zM-31-50H-1Q-7-35 1-20H-34Q-39-35-31-50z"),
  :paper("M10-12H42Q36 1 42 14H10Q3 1 10-12zM12-42H36Q32-29 39-16H10Q6-29 12-42z"),
  :paper("M-70 17L-44-18Q-49 2-44 19zM-16-74l22 4l-22 6z"),
  :ink(dot(-32, 36, 3) + dot(-15, 36, 3) + dot(2, 36, 3) + dot(19, 36, 3) + dot(36, 36, 3)),
  :ink(waves(-91, 47, 13) + "V90H-91z"),
  :paper_line(waves(-77, 47, 11) + waves(-56, 58, 8)),
]

const owl: List<Mark> = [
  :haze(dot(0, -6, 68)),
  :paper(
    "M-36-64Q-22-52 0-55Q22-52 36-64Q44-40 37-20C52 14 32 52 0 54C-32 52-52 14-37-20Q-44-40-36-64z"
  ),
  :paper(
    star(-66, -64, 9) + star(68, 34, 6) + star(-70, 30, 5) + "M-70 56Q0 48 70 52v5Q0 55-70 63z"
  ),
  :ink(dot(-16, -30, 8) + dot(16, -30, 8) + "M0-24l6 6l-6 12l-6-12z"),
  :ink("M-35-10Q-14 12-24 40Q-44 18-35-10zM35-10Q14 12 24 40Q44 18 35-10z"),
  :paper(dot(-13, -33, 2) + dot(19, -33, 2)),
  :ink_line(
    dot(-16, -30, 15) + dot(16, -30, 15) + waves(-14, 6, 2) + waves(-14, 18, 2) + waves(-7, 30, 1)
  ),
  :ink_line("M-14 47v8M-8 48v8M8 48v7M14 47v7"),
]

const zeppelin: List<Mark> = [
  :haze(cloud(-124, 2) + cloud(-104, -18) + cloud(100, 16) + cloud(78, -16) + cloud(-100, 22)),
  :paper("M46-16L64-28H74L68-7L74 14H64L46 2zM-38 8H-4L-8 19H-33z"),
  :paper("M-80-7C-80-32 30-32 76-7C30 18-80 18-80-7z"),
  :ink_line("M-79-7H74M-79-7C-60-21 24-19 74-7M-79-7C-60 7 24 5 74-7M-30 15h2M-22 15h2M-14 15h2"),
]
