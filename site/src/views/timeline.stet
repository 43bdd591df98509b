// Everyone's lives, one to a row, under a ruler of years.
import extra/zoomable/buttons
import ../rules/album { Relative }
import ../state/forms
import ../state/library
import ../state/panel
import ../state/printing
import ../state/telling
import ../state/viewing
import ./bars { GatheringMarks, LifeBar }
import ./cursor { AgeTag, CursorFlag, CursorLine, DateField }
import ./overview { Overview }
import ./person_panel { MeetingMarks }
import ./surface { Surface }
import ./thread { EventPins, Thread }

live chain = if panel.tab == :story { telling.chain } else { none }

pub view Timeline() {
  live rows = library.album.rows()

  <section id="timeline" class="timeline" aria-label="Timeline">
    <div class="toolbar">
      <DateField/>
      <buttons.Buttons
        can_zoom_in={viewing.can_zoom_in}
        can_zoom_out={viewing.can_zoom_out}
        on.zoom={viewing.zoom_by(value)}
      />
    </div>
    <div class="chart" style.--rows="{@rows.size}">
      <div class="names">
        <div class="corner"><span class="key-stripes"></span>"Stripes: not sure"</div>
        <ol class="lanes">
          for relative in @rows { <Name relative={relative}/> }
        </ol>
      </div>
      <Surface>
        <Ruler/>
        <div class="lanes">
          for tick in viewing.frame.ticks() {
            <div class="gridline" style.left="{viewing.frame.percent(tick.day)}%"></div>
          }
          for relative in @rows { <Lane relative={relative}/> }
          if not printing.is_on and @chain is some(chain) { <Thread chain={chain}/> }
          <CursorLine/>
        </div>
      </Surface>
    </div>
    if library.is_own_open and @rows.size < 4 { <Nudge is_alone={@rows.size == 1}/> }
    <Overview/>
  </section>
}

// This fills the room under a family that has only just been started.
view Nudge(is_alone: Bool) {
  <div class="nudge">
    <p>
      if is_alone {
        "That’s you! Now add a parent, and then their parents."
      } else {
        "Keep going. Who is the oldest person that anyone in your family remembers?"
      }
    </p>
    <button on.click={forms.open(:person(none))}>"Add the next person"</button>
  </div>
}

view Lane(relative: Relative) {
  live is_bystander = panel.featured is some(people) and not people.has(relative.index)

  <div
    id="lane-{relative.id}"
    class="lane"
    class.is-bystander={@is_bystander}
    class.is-bearer={panel.tab == :story and telling.bearer == relative.index}
    data-name={relative.name}
  >
    <div class="life"><LifeBar life={relative.life}/></div>
    <GatheringMarks person={relative.index} life={relative.life}/>
    if panel.tab == :person { <MeetingMarks person={relative.index}/> }
    <AgeTag life={relative.life}/>
    // On paper there's a gap wherever a sheet ends, so each row takes its piece of the thread
    // along.
    if printing.is_on and @chain is some(chain) {
      <div class="thread-piece"><Thread chain={chain} only_row={relative.row}/></div>
    }
  </div>
}

view Name(relative: Relative) {
  <li class="lane" data-presence={relative.life.presence(viewing.cursor)}>
    <button
      class="name plain"
      aria-label={relative.name}
      aria-description={relative.relation}
      aria-current={panel.tab == :person and panel.person?.id == relative.id}
      on.click={panel.show_person(relative.id)}
    >
      <strong>{relative.name}</strong>
      <small>{relative.relation}</small>
    </button>
  </li>
}

view Ruler() {
  <div class="ruler" style.--across="{cursor.left.clamp(0.0, 100.0)}">
    for tick in viewing.frame.ticks() {
      left = viewing.frame.percent(tick.day)
      // A label at the very edge would be cut in half.
      if 2.0 < left < 98.0 {
        <span class="tick" class.minor={not tick.is_major} style.--at="{left}">{tick.label}</span>
      }
    }
    <EventPins/>
    <CursorFlag/>
  </div>
}
