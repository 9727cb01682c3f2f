// A change's benefit a week and what was expected, as two bars from one zero line.
import ../rules/wording { comparison_text, tenths_text }

// Both are in tenths of a visit.
pub view WeeklyBenefit(actual: Int?, expected: Int?) {
  // The scale takes in at least one visit, so that a tiny figure isn't stretched to look large.
  ends = [actual, expected, some(0)].filter_map(it => it)
  low = ends.min() else 0
  high = max(ends.max() else 0, low + 10)

  <div class="weekly">
    <h3>"Benefit a week"</h3>
    <dl>
      <Bar label="Result" tenths={actual} low={low} high={high} is_result={true}/>
      <Bar label="Expected" tenths={expected} low={low} high={high} is_result={false}/>
    </dl>
    if actual is some(found) and expected is some(hoped) { <p>{comparison_text(found, hoped)}</p> }
  </div>
}

view Bar(label: Str, tenths: Int?, low: Int, high: Int, is_result: Bool) {
  percent = 100.0 / F64(high - low)

  <div>
    <dt>{label}</dt>
    if tenths is some(figure) {
      <dd class="figure">{tenths_text(figure)}</dd>
      <dd class="track" aria-hidden="true">
        <i
          class.result={is_result}
          class.negative={figure < 0}
          style.left="{F64(min(figure, 0) - low) * percent}%"
          style.width="{F64(figure.abs()) * percent}%"
        ></i>
        <span class="zero" style.left="{F64(-low) * percent}%"></span>
      </dd>
    } else {
      <dd class="figure missing">"No figure"</dd>
    }
  </div>
}
