// The words on the map: each country's and town's name, and the rate at each customs house. They're
// buttons, so that a keyboard can reach whatever they label. They let the pointer through, so that
// any gesture can begin on one, and picking.stet finds the one that a tap is on.
import icons { Icon }
import shading { Vec2, vec2 }
import ../camera { Camera }
import ../game/decisions
import ../game/inspector
import ../map/nations
import ../map/roads
import ../map/towns { Town }
import ../rules/customs { Crossing, Law }
import ../rules/units { TownId }
import ../selection { Selection }
import ./lettering { CountryName, Sign }
import ./parts { InFlagColor }
import ./viewport

// These change less often than the policy and the camera do, which spares the search for places.
live borders = decisions.policy.atlas
live em = lettering.em_at(viewport.camera.scale())
live largest_em = lettering.em_at(Camera { window: viewport.camera.window }.scale())

// A name keeps its place at every zoom.
live names = lettering.country_names(@borders, @largest_em)

// What a customs house's label says. One that's closed needs no mark.
data Notice { text: Text, is_marked: Bool = false, is_closed: Bool = false }

// The mark of a ban takes the room of this many letters.
pub const mark_letters = 2

live notices =
  decisions.policy.law.crossings.map(crossing => notice_at(crossing, decisions.policy.law))

live signs = List.filled_by(@notices.size, index => Sign {
  post: decisions.policy.law.crossings[index].post,
  letters: @notices[index].letters(),
})

live sign_patches = lettering.sign_patches(@signs, @names, @em)

// A rate goes by its customs house's index, so its button keeps the focus when a border moves, and
// the list of labels is the same at every rate and zoom.
pub type Label = country(CountryName) | town(TownId) | rate(index: Size)

// Every label, in the order of the page. So a later one is on top, and Tab reaches it later.
pub live all = @names.map(name => Label.country(name))
  + Town.all.map(town => Label.town(Int(town)))
  + List.filled_by(@signs.size, index => Label.rate(index))

pub fn Label.id(self) -> HtmlName {
  match self {
    :country(name) => "country-{name.country}"
    :town(id) => "town-{id}"
    :rate(index) => "rate-{index}"
  }
}

pub fn Label.subject(self) -> Selection {
  match self {
    :country(name) => :country(name.country)
    :town(id) => :town(id)
    :rate(index) => :crossing(decisions.policy.law.crossings[index])
  }
}

fn notice_at(crossing: Crossing, law: Law) -> Notice {
  (lowest, highest) = law.rate_range(crossing)
    else return Notice { text: "Closed", is_closed: true }
  Notice {
    text: if lowest == highest { "{lowest}%" } else { "{lowest}–{highest}%" },
    is_marked: law.has_ban_at(crossing),
  }
}

fn Notice.letters(self) -> Size {
  @text.char_count() + (if @is_marked { mark_letters } else { 0 })
}

fn Notice.spoken(self) -> Text {
  if @is_marked { "{@text} and a ban" } else { @text }
}

pub view Labels() {
  <Leaders/>
  for label in @all key label.id() {
    match label {
      :country(name) => <Button
        class="plain country-name"
        aria-label="{nations.title(name.country)}, on the map"
        label={label}
        at={name.at}
        size={lettering.country_size}
      >
        <InFlagColor country={name.country}>{nations.title(name.country)}</InFlagColor>
      </Button>
      :town(id) => <Button
        class="plain town-name"
        label={label}
        at={towns.named(id).at() + vec2(0, lettering.town_name_drop)}
      >
        {towns.named(id).title}
      </Button>
      :rate(index) => {
        notice = @notices[index]
        <Button
          class="plain rate"
          class.closed={notice.is_closed}
          aria-label="{notice.spoken()} between {roads.ends_of(@signs[index].post.road)}"
          label={label}
          at={@sign_patches[index].center}
        >
          {notice.text}
          if notice.is_marked { <Icon name={icons.ban}/> }
        </Button>
      }
    }
  }
}

// A line leads from each rate that has moved aside to its customs house.
view Leaders() {
  <svg class="leaders" aria-hidden="true">
    for index, sign in @signs key index {
      if @sign_patches[index] == sign.home(@em) { continue }
      from = viewport.camera.to_pixel(@sign_patches[index].center)
      to = viewport.camera.to_pixel(sign.roof() + vec2(0, 0.5))
      <line x1={from.x} y1={from.y} x2={to.x} y2={to.y}/>
    }
  </svg>
}

view Button(label: Label, at: Vec2, size: F32 = 1, children: view(), ...button) {
  pixel = viewport.camera.to_pixel(at)
  height = size * @em * viewport.camera.scale()
  <button
    id={label.id()}
    style.left="{pixel.x}px"
    style.top="{pixel.y}px"
    style.font-size="{height}px"
    on.click={inspector.select(label.subject())}
    ...
  >
    children()
  </button>
}
