// The border that's being drawn, and its preview on the map.
import shading { Vec2 }
import widgets/toasts
import ../map/atlas { Atlas, Refusal }
import ../map/stroke { Stroke }
import ./decisions

pub var draft: Stroke? = none

// The land and the borders that the map shows, as they would be if the pen were lifted now.
pub live shown_atlas = match @draft {
  some(line) => decisions.policy.atlas.divided(line) catch _ { decisions.policy.atlas }
  none => decisions.policy.atlas
}

// They're those of the policy in force, with at most one more cut, and that only under the pen.
tested claim @shown_atlas == decisions.policy.atlas
  or (@draft is not none and has_one_more_cut(@shown_atlas, decisions.policy.atlas))

fn has_one_more_cut(shown: Atlas, in_force: Atlas) -> Bool {
  cut = shown.cuts.last() else return false
  shown.uncut == in_force.uncut
    and shown.cuts == in_force.cuts + [cut]
    and shown.corners[..cut.start] == in_force.corners
}

pub fn begin_border(at: Vec2) { @draft = stroke.through([at]) }

// A move that's too small to add a point leaves the draft alone, which spares a new preview.
pub fn extend_border(to: Vec2) {
  var line = @draft else return
  if line.reach(to) { @draft = line }
}

pub fn abandon_border() { @draft = none }

pub fn finish_border() {
  line = @draft.take() else return
  decisions.draw_border(line) catch refusal { toasts.show(explain(refusal)) }
}

table explain(refusal: Refusal) -> Str {
  :too_short          => "Draw a longer line to make a border."
  :divides_no_towns   => "A border needs a town on each side."
  :too_many_countries => "The island has room for eight countries. Remove a border first."
}
