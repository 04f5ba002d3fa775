// The island's running figures, each with a line that shows its last few minutes.
import ../game/clock
import ./parts { dollars }

pub view Gauges() {
  (now, history) = (clock.report.books.figures(), clock.report.books.history)

  <dl class="figures">
    <Gauge
      label="A table costs"
      text={now.table_price.map(dollars) else "–"}
      values={history.filter_map(past => past.table_price)}
      least_range={2000}
    />
    <Gauge
      label="Sold a minute"
      text="{now.tables}"
      values={history.map(past => past.tables)}
      least_range={50}
    />
    <Gauge
      label="Duty a minute"
      text="${(now.duty / 100).with_commas()}"
      values={history.map(past => past.duty)}
      least_range={100_000}
    />
  </dl>
}

view Gauge(label: Str, text: Str, values: List<Int>, least_range: Int) {
  line = heights(values, least_range)
  step = 100.0 / F64(max(line.size - 1, 1))

  <div>
    <dt>{label}</dt>
    <dd>
      {text}
      <svg viewBox="0 0 100 100" preserveAspectRatio="none" aria-hidden="true">
        for k in 1..line.size {
          <line
            x1={F64(k - 1) * step}
            y1={100 - line[k - 1]}
            x2={F64(k) * step}
            y2={100 - line[k]}
          />
        }
      </svg>
    </dd>
  </div>
}

// Scales values to fit from 0 to 100. The least range keeps mere noise from looking like a trend.
fn heights(values: [Int], least_range: Int) -> List<Int> {
  (low, high) = (values.min() else 0, values.max() else 0)
  values.map(value => 50 + (2 * value - low - high) * 50 / max(high - low, least_range))
}

expect heights([10, 30, 20], 5) == [0, 100, 50]
expect heights([10, 30], 100) == [40, 60]
