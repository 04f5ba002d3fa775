// Small pieces that the panel's sections share.
import icons { Icon }
import ../game/decisions { Dial }
import ../game/inspector
import ../map/nations { Nation }
import ../rules/units { Cents, Country, Percent }

pub fn dollars(cents: Cents) -> Text {
  "${(cents / 100).with_commas()}.{(cents % 100).zero_pad(2)}"
}

expect dollars(123_405) == "$1,234.05"

pub view InFlagColor(country: Country, children: view() = view() {}, ...span) {
  flag = Nation.all[country].flag

  <span style.color="rgb({flag >> 16} {(flag >> 8) & 255} {flag & 255})" ...>children()</span>
}

pub view Swatch(country: Country) { <InFlagColor country={country} class="swatch"/> }

pub view Slider(label: Str, dial: Dial, percent: Percent) {
  <label class="slider">
    <span>{label}</span>
    <b>"{percent}%"</b>
    <Range label={label} dial={dial} percent={percent}/>
  </label>
}

pub view Range(label: Str, dial: Dial, percent: Percent) {
  <input
    type="range"
    min="0"
    max="100"
    aria-label={label}
    value={percent}
    on.input={decisions.slide(dial, value)}
    on.pointerdown={decisions.end_slide()}
    on.blur={decisions.end_slide()}
  />
}

// The frame round whatever has been picked on the map.
pub view Card(title: Str, children: view()) {
  <section id="inspector" class="inspector" aria-label={title}>
    <header id="inspector-heading">
      <h2>{title}</h2>
      <button class="ghost icon small" aria-label="Close" on.click={inspector.select(none)}>
        <Icon name={icons.x}/>
      </button>
    </header>
    children()
  </section>
}
