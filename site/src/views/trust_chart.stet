// A chart of a bird's three trusts through its logged flights. Each flight is one step across.
import ../rules/calendar { season_count }
import ../rules/form { FormLine, trust_history }
import ../rules/trust { Cue, Trust }

fn line_through(history: [Trust], cue: Cue) -> Text {
  List.filled_by(history.size, step => "{step},{100 - history[step].of(cue)}").join(" ")
}

// The plot stretches to fit, so its words are outside it, where they keep their size on a phone.
pub view TrustChart(lines: [FormLine]) {
  history = trust_history(lines)
  (some(first), some(last)) = (history.first(), history.last()) else return

  <section class="trust-chart">
    <h3>"Trust, flight by flight"</h3>
    <div class="scale" aria-hidden="true">
      <span>"100%"</span><span>"50%"</span><span>"0%"</span><b>"Season"</b>
    </div>
    <div class="plot">
      <div class="seasons" aria-hidden="true">
        for season in 1..=season_count {
          flights = lines.count(line => line.date.season == season)
          if flights > 0 { <div style.flex-grow="{flights}"><b>{season}</b></div> }
        }
      </div>
      <svg
        viewBox="0 0 {lines.size} 100"
        preserveAspectRatio="none"
        role="img"
        aria-label="Its trust in each cue, flight by flight"
      >
        <path d="M0 50H{lines.size}"/>
        for cue in Cue.all {
          <polyline class="cue-{cue.name}" points={line_through(history, cue)}/>
        }
      </svg>
    </div>
    <ul>
      for cue in Cue.all {
        <li class="cue-{cue.name}">"{cue.label} " <b>"{first.of(cue)} → {last.of(cue)}%"</b></li>
      }
    </ul>
  </section>
}
