// The orders that a shift shipped in each ten seconds, as bars, against the plain floor's, as a
// line.
import ./figures { clock_time }
import ./warehouse/shift { plain_parts }

// These are in the chart's own units.
const part_width = 20
const height = 100

// There's a rule across the chart at every this many orders.
const rule_orders = 100

pub view Chart(parts: [Int]) {
  rules = ((parts + plain_parts).max() else 0).ceil_div(rule_orders)
  scale = F64(height) / F64(rules * rule_orders)
  width = parts.size * part_width

  <figure class="chart">
    <figcaption>
      "Orders in each ten seconds"
      <span class="key ours">"This shift"</span>
      <span class="key plain-floor">"Plain floor"</span>
    </figcaption>
    <svg
      viewBox="-28 {-height - 8} {width + 42} {height + 26}"
      role="group"
      aria-label="Orders in each ten seconds"
    >
      for rule in 0..=rules {
        y = -F64(rule * rule_orders) * scale
        <line class="rule" x1="0" x2={width} y1={y} y2={y}/>
        <text x="-5" y={y + 4.0} text-anchor="end">"{rule * rule_orders}"</text>
      }
      for minute in 0..=parts.size / 6 {
        <text x={minute * 6 * part_width} y="15" text-anchor="middle">
          {clock_time(minute * 60)}
        </text>
      }
      for part, orders in parts key part {
        (x, bar, plain) = (part * part_width, F64(orders) * scale, F64(plain_parts[part]) * scale)
        <g role="img">
          <title>"From {clock_time(part * 10)}: {orders}, against {plain_parts[part]}"</title>
          <rect x={x + 2} y={-bar} width={part_width - 4} height={bar}/>
          <line x1={x} x2={x + part_width} y1={-plain} y2={-plain}/>
        </g>
      }
    </svg>
  </figure>
}
