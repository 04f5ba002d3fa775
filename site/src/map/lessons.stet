// Ready-made maps to start from.
import shading { vec2 }
import ./policy { Policy }
import ./stroke

pub table Lesson | title: Str {
  open_roads     | "Open roads"
  one_border     | "One border"
  the_club       | "A club"
  patchwork      | "Patchwork"
}

type Corners = List<(F32, F32)>

const down_the_middle: Corners = [
  (97, 0), (95, 20), (88, 34), (84, 48), (74, 60), (69, 71), (79, 86), (83, 110),
]

const across_the_west: Corners = [(0, 61), (24, 58), (44, 54), (62, 55), (77, 62)]
const across_the_east: Corners = [(90, 56), (112, 60), (134, 58), (160, 52)]
const round_firwood: Corners = [(48, 0), (46, 22), (38, 33), (22, 35), (0, 32)]
const round_mortise: Corners = [(94, 56), (100, 68), (98, 79), (88, 83), (72, 84)]

pub fn Lesson.policy(self) -> Policy {
  match self {
    :open_roads => Policy()
    :one_border => with_borders([down_the_middle])
    :the_club => club_of_two()
    :patchwork => with_borders([
      down_the_middle,
      across_the_west,
      across_the_east,
      round_firwood,
      round_mortise,
    ])
  }
}

fn club_of_two() -> Policy {
  var made = with_borders([down_the_middle, across_the_west])
  made.set_member(1, true)
  made.set_member(2, true)
  made
}

fn with_borders(borders: [Corners]) -> Policy {
  var made = Policy()
  for corners in borders {
    line = stroke.through(corners.map(((x, y)) => vec2(x, y)))
    made.draw_border(line) catch _ { panic("each of a lesson's borders parts some towns") }
  }

  made
}
