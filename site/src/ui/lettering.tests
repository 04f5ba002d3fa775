import ../map/lessons { Lesson }
import ../map/policy { Policy }
import ../map/scribbles
import ../rules/units { TownId }
import ./labels

// The letters' sizes on a phone, in a window of 1200 by 640, and on a large screen.
const ems = [em_at(2.3), em_at(5.1), em_at(12)]

fn check_names(atlas: Atlas, em: F32) {
  names = country_names(atlas, em)
  expect names.map(name => name.country) == atlas.countries()
  for name in names {
    expect atlas.country_at(name.at) == name.country and island.inland(name.at) > 0
    expect not Town.all.any(town => town_patch(town, em).overlaps(name.patch(em)))
    expect names.count(other => other.patch(em).overlaps(name.patch(em))) == 1
  }
}

test "on the starting maps, the whole of each name is on its country's land" {
  (atlas, em) = (each(Lesson.all).policy().atlas, em_at(5.1))
  check_names(atlas, em)
  for name in country_names(atlas, em) {
    for corner in [vec2(-1, -1), vec2(-1, 1), vec2(1, -1), vec2(1, 1)] {
      at = name.at + name.patch(em).half * corner
      expect atlas.country_at(at) == name.country and island.inland(at) > 0
    }
  }
}

test "however small an enclave is, its name is on it" {
  var policy = Policy()
  policy.draw_border(scribbles.ring(each(Town.all).at(), each(F32(2.5), 5, 9), 2))
  for em in ems { check_names(policy.atlas, em) }
}

test "a large country's name leaves room for that of a speck beside it" {
  var policy = Policy()
  for town in [Town.millrace, :spindle, :lathebury, :sawley, :plankford, :mortise, :tenon] {
    policy.draw_border(scribbles.ring(town.at(), 2.5, 2))
  }

  for em in ems { check_names(policy.atlas, em) }
}

test "after any scribbles, each name is on its land and clear of the others" (
  lines: [[(u8, u8); 4]; 5],
  pair: (TownId, TownId),
) {
  set_time_limit(120s)
  var policy = scribbles.policy_from(lines)
  policy.remove_border(policy.law.owners[pair.0], policy.law.owners[pair.1])
  for em in ems { check_names(policy.atlas, em) }
}

// Returns how many of the signs had to move.
fn check_signs(policy: Policy, letters: Size, em: F32) -> Int {
  names = country_names(policy.atlas, em)
  signs = policy.law.crossings.map(crossing => Sign { post: crossing.post, letters })
  patches = sign_patches(signs, names, em)
  all = patches + names.map(name => name.patch(em)) + Town.all.map(town => town_patch(town, em))
  var moved = 0
  for index, patch in patches {
    expect all.count(other => other.overlaps(patch)) == 1
    expect Patch { center: island.center, half: island.size / 2 }.holds(patch.center)
    if patch != signs[index].home(em) { moved += 1 }
  }

  moved
}

test "a rate stays over its customs house until another border comes close" {
  var policy = Lesson.one_border.policy()
  expect check_signs(policy, 3, em_at(5.1)) == 0
  policy.draw_border(scribbles.slash(77, 2, 77, 54))
  expect check_signs(policy, 3, em_at(5.1)) > 0
}

test "after any scribbles, no rate covers another label" (lines: [[(u8, u8); 4]; 5]) {
  set_time_limit(120s)
  policy = scribbles.policy_from(lines)
  widest = "10–100%".char_count()
  for letters in [widest, widest + labels.mark_letters] {
    for em in ems { _ = check_signs(policy, letters, em) }
  }
}

test "there's a place for every rate, even if the letters are too large for the map" {
  signs = Lesson.patchwork.policy().law.crossings.map(it => Sign { post: it.post, letters: 7 })
  patches = sign_patches(signs, [], 40)
  expect patches.all(patch => patches.count(other => other.overlaps(patch)) == 1)
}
