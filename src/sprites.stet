// The shapes of the hens, a character to a pixel. They face right, and stand on their middle
// column.
//
//   # body    w wing    c comb    b beak    e eye    l leg
import ./flock { Build }
import ./show { Pose }

table standing(build: Build) -> Str {
  :bantam   => """
    ...c.
    #.#eb
    ####.
    w###.
    ..l..
    """
  :middling => """
    .....c.
    #...#eb
    ##..##.
    ######.
    .w####.
    ..###..
    ..l.l..
    """
  :big      => """
    ......cc.
    #.....#eb
    ##...###c
    ########.
    #w######.
    .ww#####.
    ..#####..
    ...l.l...
    """
}

// With her head sunk into her feathers, to sulk or to sleep.
table huddled(build: Build) -> Str {
  :bantam   => """
    ...c.
    ####b
    w###.
    .###.
    """
  :middling => """
    #...c..
    ##.###b
    ######.
    .w####.
    .#####.
    """
  :big      => """
    #.....cc.
    ##..####b
    ########.
    #w######.
    .ww#####.
    .#######.
    """
}

pub type Part = body | wing | comb | beak | eye | leg

// One pixel of a hen, measured from her feet. `dy` is negative, since she's above them.
pub data Dot { dx: Int, dy: Int, part: Part }

table part_for(mark: Char) -> Part? {
  '#'  => :body
  'w'  => :wing
  'c'  => :comb
  'b'  => :beak
  'e'  => :eye
  'l'  => :leg
  else => none
}

pub fn dots(build: Build, pose: Pose, faces_left: Bool) -> List<Dot> {
  var lines = (if pose is :sulking | :asleep { huddled(build) } else { standing(build) }).lines()
  if pose is :upside_down { lines.reverse() }
  var all = wings(build, pose)
  for row, line in lines {
    for column, mark in line.char_list() {
      part = part_for(mark) else continue
      all.push(Dot { dx: column - line.size / 2, dy: row - lines.size, part })
    }
  }

  if faces_left {
    for edit dot in all { dot.dx = -dot.dx }
  }

  all
}

// An outspread wing is a stroke that slants back from the middle of her body.
fn wings(build: Build, pose: Pose) -> List<Dot> {
  direction = match pose {
    :wings_up => -1
    :wings_down => 1
    :upright | :upside_down | :sulking | :asleep => return []
  }

  var stroke = List<Dot>()
  for step in 1..=if build is :bantam { 3 } else { 4 } {
    for dx in -step / 2 - 1..=-step / 2 {
      stroke.push(Dot { dx, dy: -3 + direction * step, part: :wing })
    }
  }

  stroke
}
