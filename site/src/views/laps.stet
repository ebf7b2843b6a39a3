// The scroll unrolled, a lap to a card.
import ./easel { Easel, Surface }
import ../paint/stage
import ../paint/tracing { lap_color }
import ../rules/belt
import ../rules/report { LapReport, lap_reports }
import ../state/bench
import ../state/hand
import ../state/show

pub view Laps() {
  <section class="laps" aria-label="Laps">
    for report in lap_reports(hand.scene, hand.rehearsal) key report.lap {
      <LapCard report={report}/>
    }
  </section>
}

view LapCard(report: LapReport) {
  live lap = report.lap
  live percent_played = (show.scrolled / F64(belt.length) - F64(@lap)).clamp(0.0, 1.0) * 100.0

  <button
    class="plain lap {report.outcome.name}"
    style.--lap={lap_color(@lap)}
    aria-pressed={bench.lap_in_front == @lap}
    on.click={bench.turn_to_lap(@lap)}
  >
    <Thumbnail lap={@lap}/>
    <span class="played" style.width="{@percent_played}%"></span>
    <span class="caption">
      <b>"Lap {@lap + 1}"</b>" "<span class="summary">{report.summary}</span>
    </span>
  </button>
}

view Thumbnail(lap: Int) {
  var surface: Surface? = none

  task repaint {
    restart on @surface?.pixels, hand.scene, hand.inked

    pen = @surface?.pen(F64(belt.length), F64(belt.height)) else return
    stage.paint_lap(pen, hand.scene, hand.inked, hand.rehearsal, lap)
  }

  <Easel aria-hidden="true" surface={edit @surface}/>
}
