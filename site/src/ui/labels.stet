// The words on the map: each country's and town's name, and the rate at each customs house. They're
// buttons, so that a keyboard can reach whatever they label. They let the pointer through, so that
// any gesture can begin on one, and the map asks `picked_at` of a tap.
import icons { Icon }
import page
import shading { Vec2, vec2 }
import ../camera { Camera }
import ../game/decisions
import ../game/inspector
import ../map/nations
import ../map/roads
import ../map/towns { Town }
import ../rules/customs { Crossing, Law }
import ../selection { Selection }
import ./lettering { Sign }
import ./map_view
import ./parts { InFlagColor }

// These change less often than the policy and the camera do, which spares the search for places.
live borders = decisions.policy.atlas
live em = lettering.em_at(map_view.viewpoint.scale())
live largest_em = lettering.em_at(Camera { window: map_view.viewpoint.window }.scale())

// A name keeps its place at every zoom.
live names = lettering.country_names(@borders, @largest_em)

// What a customs house's label says. One that's closed needs no mark.
data Notice { text: Text, is_marked: Bool = false, is_closed: Bool = false }

// The mark of a ban takes the room of this many letters.
pub const mark_letters = 2

live notices =
  decisions.policy.law.crossings.map(crossing => notice_at(crossing, decisions.policy.law))

live signs = List.filled_by(@notices.size, index => Sign {
  post: decisions.policy.law.crossings[index].post,
  letters: @notices[index].letters(),
})

live sign_patches = lettering.sign_patches(@signs, @names, @em)

// What the topmost label at this place is for. It goes by the browser's own measurements, since a
// patch has room to spare, where a wagon may be passing.
pub fn picked_at(place: Vec2) -> Selection? {
  (map, pixel) = (try page.rect(".map"), map_view.viewpoint.to_pixel(place))
  (x, y) = (map.x + pixel.x, map.y + pixel.y)
  subjects = @names.map(name => Selection.country(name.country))
    + Town.all.map(town => Selection.town(Int(town)))
    + @signs.map(sign => Selection.crossing(sign.post))
  subjects.last_where(subject => {
    box = page.rect("#{id_for(subject)}") else return false
    box.x <= x <= box.x + box.width and box.y <= y <= box.y + box.height
  })
}

fn id_for(subject: Selection) -> HtmlName {
  match subject {
    :country(country) => "country-{country}"
    :town(id) => "town-{id}"
    :crossing(post) => "crossing-{post.road}-{post.pace}"
    :wagon(_) => panic("a wagon has no label")
  }
}

fn notice_at(crossing: Crossing, law: Law) -> Notice {
  (lowest, highest) = law.rate_range(crossing)
    else return Notice { text: "Closed", is_closed: true }
  Notice {
    text: if lowest == highest { "{lowest}%" } else { "{lowest}–{highest}%" },
    is_marked: law.has_ban_at(crossing),
  }
}

fn Notice.letters(self) -> Size {
  @text.char_count() + (if @is_marked { mark_letters } else { 0 })
}

fn Notice.spoken(self) -> Text {
  if @is_marked { "{@text} and a ban" } else { @text }
}

pub view Labels() {
  <Leaders/>
  for name in @names {
    <Label
      class="plain country-name"
      aria-label="{nations.title(name.country)}, on the map"
      at={name.at}
      size={lettering.country_size}
      subject={:country(name.country)}
    >
      <InFlagColor country={name.country}>{nations.title(name.country)}</InFlagColor>
    </Label>
  }

  for id, town in Town.all key id {
    <Label class="plain town-name" at={town.at() + vec2(0, 3)} subject={:town(id)}>
      {town.title}
    </Label>
  }

  for index, sign in @signs key index {
    notice = @notices[index]
    <Label
      class="plain rate"
      class.closed={notice.is_closed}
      aria-label="{notice.spoken()} between {roads.ends_of(sign.post.road)}"
      at={@sign_patches[index].center}
      subject={:crossing(sign.post)}
    >
      {notice.text}
      if notice.is_marked { <Icon name={icons.ban}/> }
    </Label>
  }
}

// A line leads from each rate that has moved aside to its customs house.
view Leaders() {
  <svg class="leaders" aria-hidden="true">
    for index, sign in @signs key index {
      if @sign_patches[index] == sign.home(@em) { continue }
      from = map_view.viewpoint.to_pixel(@sign_patches[index].center)
      to = map_view.viewpoint.to_pixel(sign.roof() + vec2(0, 0.5))
      <line x1={from.x} y1={from.y} x2={to.x} y2={to.y}/>
    }
  </svg>
}

view Label(subject: Selection, at: Vec2, size: F32 = 1, children: view(), ...button) {
  pixel = map_view.viewpoint.to_pixel(at)
  height = size * @em * map_view.viewpoint.scale()
  <button
    id={id_for(subject)}
    style.left="{pixel.x}px"
    style.top="{pixel.y}px"
    style.font-size="{height}px"
    on.click={inspector.select(subject)}
    ...
  >
    children()
  </button>
}
