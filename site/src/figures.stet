// How the warehouse is doing, for the top of the page.
import ./report { Report, ShiftReport }

pub view Figures(report: Report) {
  <dl class="figures">
    <div tabindex="0" data-tip="How close the shelves are to the spots that suit their popularity">
      <dt>"Sorted"</dt>
      <dd>"{report.percent_sorted}%"</dd>
    </div>
    <div tabindex="0" data-tip="Shipped in the last half minute of the warehouse's time">
      <dt>"Orders a minute"</dt>
      <dd>{report.orders_a_minute.with_commas()}</dd>
    </div>
    <div tabindex="0" data-tip="How many orders a shelf serves each time that it's fetched">
      <dt>"Orders a visit"</dt>
      <dd>{report.orders_a_visit.to_fixed(1)}</dd>
    </div>
    <div class="wide-only" tabindex="0" data-tip="These always add up to 100,000">
      <dt>"On shelves + in orders"</dt>
      <dd>"{report.on_shelves.with_commas()} + {report.in_orders.with_commas()}"</dd>
    </div>
  </dl>
}

pub fn clock_time(seconds: Int) -> Text { "{seconds / 60}:{(seconds % 60).zero_pad(2)}" }

pub view Countdown(shift: ShiftReport) {
  <p class="countdown" role="timer">
    <b>{clock_time(shift.seconds_left)}</b>" left, "
    <b>{shift.shipped.with_commas()}</b>" shipped"
  </p>
}
