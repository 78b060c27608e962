// "Show me", which has the teacher write the letter on the student's sheet.
import ../drawing/performance { Frame }
import ./lesson
import ./sheet

var seconds = 0.0

pub live is_offered = lesson.stage != :recall

pub live frame: Frame? = if play.running and sheet.wet is none {
  performance.frame(lesson.glyph, @seconds)
} else {
  none
}

pub action play() {
  restart if running

  @seconds = 0.0
  start = await Window.next_frame()
  while performance.frame(lesson.glyph, @seconds) is not none {
    now = await Window.next_frame()
    @seconds = (now - start) / 1000.0
  }
}

// The teacher gives way as soon as the student does anything.
task give_way {
  restart on lesson.glyph,
    lesson.stage,
    lesson.review is none,
    lesson.is_too_quick,
    sheet.wet is none

  play.stop()
}
