// The sheet that the student writes on.
import browser
import ../drawing/nib
import ../rules/curves
import ../rules/ink { Point }
import ../rules/vector { Vector }
import ../rules/writing { Writing }
import ../state/demonstration
import ../state/lesson
import ../state/pen
import ../state/sheet
import ./corrections { Corrections }
import ./guides { Demonstration, Guides }
import ./strokes { Ink, Reed }

// The origin is in the middle of the baseline. The whole height always shows, and a narrow screen
// crops the sides.
const top = -3500.0
const height = 6400.0
const width = 16000.0

fn sheet_point(event: PointerEvent, client_x: F64, client_y: F64) -> Point {
  x = (event.x + client_x - event.client_x).clamp(0.0, event.width)
  y = (event.y + client_y - event.client_y).clamp(0.0, event.height)
  scale = height / event.height
  Point {
    x: ((x - event.width / 2.0) * scale).round().to_int_clamped(),
    y: (top + y * scale).round().to_int_clamped(),
  }
}

fn position(event: PointerEvent) -> Point { sheet_point(event, event.client_x, event.client_y) }

// A browser sends one move a frame, and keeps the positions in between for whoever asks. Without
// them, a quick hand's curves would come out as corners.
fn follow(event: PointerEvent) {
  if browser.event_of(event.handle)?.as<browser.PointerEvent>() is some(native)
      and native.supports("getCoalescedEvents") {
    for sample in native.get_coalesced_events() {
      sheet.move(event.id, sheet_point(event, sample.client_x, sample.client_y))
    }
  }

  sheet.move(event.id, position(event))
}

// The sheet has no context menu, since a stylus that pauses would open it and lose its stroke.
pub view Paper() {
  var hovering: Point? = none

  live dot_size = writing.dot_on_sheet(pen.width)
  live dry = writing.read(sheet.marks, pen.width)

  <svg
    id="sheet"
    viewBox="{-width / 2.0} {top} {width} {height}"
    preserveAspectRatio="xMidYMid slice"
    role="img"
    aria-label="Your sheet, with {@dry.lines.size.with_noun("stroke", "strokes")} and {@dry.dots.size.with_noun("dot", "dots")}"
    on.pointerdown={if event.button == 0 { sheet.put_down(event.id, position(event), event.pen) }}
    on.pointermove={
      @hovering = if event.touch or event.pen { none } else { position(event) }
      follow(event)
    }
    on.pointerup={
      sheet.move(event.id, position(event))
      sheet.lift(event.id)
    }
    on.pointercancel={sheet.abandon(event.id)}
    on.contextmenu={event.prevent_default()}
    on.pointerleave={@hovering = none}
  >
    <rect class="paper" x={-width / 2.0} y={top} width={width} height={height}/>
    <path class="baseline" d="M{-width / 2.0} 0 h{width}"/>
    <g transform="scale({@dot_size})">
      <Guides strokes_made={@dry.lines.size}/>
      <g class.set-aside={demonstration.frame is not none}><Work dry={@dry}/></g>
      if demonstration.frame is some(frame) {
        <Demonstration frame={frame}/>
      } else if @hovering is some(at) {
        <Reed at={Vector { x: F64(at.x), y: F64(at.y) } / @dot_size} angle={pen.angle}/>
      }
    </g>
  </svg>
}

// The student's ink, and the teacher's marks on it.
view Work(dry: Writing) {
  for i, line in lesson.hurried_lines key i {
    <path class="hurried" d={nib.polyline(curves.from_line(line))}/>
  }
  <Ink class="ink" written={dry} angle={pen.angle}/>
  if sheet.wet is some(wet) {
    <Ink
      class="ink wet"
      written={Writing { lines: [writing.in_dots(wet.stroke, pen.width)] }}
      angle={pen.angle}
    />
  }
  if lesson.shows_red_ink and lesson.review is some(review) {
    <Corrections glyph={lesson.glyph} written={dry} review={review}/>
  }
}
