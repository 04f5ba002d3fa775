// Small pieces that the panel's sections share.
import icons { Icon }
import ../game { Dial }
import ../map/nations { Nation }
import ../rules/units { Cents, Country, Percent }

pub fn dollars(cents: Cents) -> Text {
  "${(cents / 100).with_commas()}.{(cents % 100).zero_pad(2)}"
}

expect dollars(123_405) == "$1,234.05"

pub view Swatch(country: Country) {
  flag = Nation.all[country].flag

  <span
    class="swatch"
    style.background-color="rgb({flag >> 16} {(flag >> 8) & 255} {flag & 255})"
  ></span>
}

pub view Slider(label: Str, dial: Dial, percent: Percent) {
  <label class="slider">
    <span>{label}</span>
    <b>"{percent}%"</b>
    <input
      type="range"
      min="0"
      max="100"
      aria-label={label}
      value={percent}
      on.input={game.slide(dial, value)}
      on.pointerdown={game.end_slide()}
      on.blur={game.end_slide()}
    />
  </label>
}

// The frame round whatever has been picked on the map.
pub view Card(title: Str, children: view()) {
  <section class="inspector" aria-label={title}>
    <header>
      <h2>{title}</h2>
      <button class="ghost icon small" aria-label="Close" on.click={game.select(none)}>
        <Icon name={icons.x}/>
      </button>
    </header>
    children()
  </section>
}
