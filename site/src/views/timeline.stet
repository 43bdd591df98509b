// Everyone's lives, one to a row, under a ruler of years.
import ../rules/album { Relative }
import ../state/library
import ../state/viewing
import ./bars { LifeBar }

pub view Timeline() {
  live rows = library.album.rows()

  <section class="timeline" aria-label="Timeline">
    <div class="chart" style.--rows="{@rows.size}">
      <div class="names">
        <div class="corner"></div>
        <ol class="lanes">
          for relative in @rows { <Name relative={relative}/> }
        </ol>
      </div>
      <div class="plot">
        <Ruler/>
        <div class="lanes">
          for tick in viewing.frame.ticks() {
            <div class="gridline" style.left="{viewing.frame.percent(tick.day)}%"></div>
          }
          for relative in @rows {
            <div class="lane" data-name={relative.name}><LifeBar life={relative.life}/></div>
          }
        </div>
      </div>
    </div>
  </section>
}

view Name(relative: Relative) {
  <li class="lane">
    <div class="name">
      <strong>{relative.name}</strong>
      <small>{relative.relation}</small>
    </div>
  </li>
}

view Ruler() {
  <div class="ruler">
    for tick in viewing.frame.ticks() {
      <span
        class="tick"
        class.minor={not tick.is_major}
        style.left="{viewing.frame.percent(tick.day)}%"
      >
        {tick.label}
      </span>
    }
  </div>
}
