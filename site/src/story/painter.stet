// Turns the grinding in the gizzard into strokes on the wall.
import shading { Vec2 }
import ../art/hand { stroke_count }
import ../art/sketch { Course }
import ../rules/mark { Mark }
import ../rules/mural { Knock, Mural }

// These come slowly, so that the animal can be watched taking shape.
const first_broad_strokes = 32

// By this many, the host can be told from any other. A handprint waits for them.
const hosts_strokes = 40

// `strain` is the grinding that hasn't yet knocked anything off, in seconds. `handprint` isn't
// among the marks until it's asked for, and then `hand_turn` is where it starts.
pub type Painter {
  marks: List<Mark>,
  courses: List<Course>,
  pub readonly handprint: List<Mark>?,
  pub readonly hand_turn: Size? = none,
  done: Size = 0,
  strain: F32 = 0,
}
  claim @done <= @marks.size
  claim every course in @courses { course.end <= @marks.size }
  claim if @handprint is some(print) { print.size == stroke_count }
  // A hand that has been asked for is among the marks, whole.
  claim if @hand_turn is some(turn) {
    turn + stroke_count <= @marks.size
      and identical(@handprint, some(@marks[turn..turn + stroke_count]))
  }
  // The marks change only as a hand is asked for, and that happens once at most.
  claim every method {
    (@hand_turn == old @hand_turn and identical(@marks, old @marks))
      or (old @hand_turn is none and @hand_turn is not none)
  }

pub fn Painter.new(
  take marks: List<Mark>,
  take courses: List<Course> = [],
  take handprint: List<Mark>? = none,
) -> Painter {
  require courses.all(course => course.end <= marks.size)
  proved require if handprint is some(print) { print.size == stroke_count }

  Painter { marks, courses, handprint }
}

// How many marks are still to be painted.
pub spec fn Painter.waiting(self) -> Int { @marks.size - @done }

pub spec fn Painter.has_hand(self) -> Bool { @hand_turn is not none }

// Whether the mural ends with the marks that are done, which begin at its stroke `first`.
pub spec fn Painter.has_painted(self, mural: Mural, first: Int) -> Bool {
  first >= 0
    and mural.strokes.size == first + @done
    and every k in 0..@done { identical(mural.strokes[first + k].mark, @marks[k]) }
}

pub fn Painter.is_done(self) -> Bool { @done >= @marks.size }

// Specks come off only while the pebble is touching something, and from the place that it touches.
pub fn Painter.grind(edit self, edit mural: Mural, effort: F32, contact: Vec2?, time: F32) {
  proved require @waiting() <= mural.pebble.left()
  claim mural.continues(old mural) and mural.open_scene == old mural.open_scene
  claim every i in old mural.strokes.size..mural.strokes.size {
    mural.strokes[i].scene == mural.open_scene
  }

  // Each mark is painted once, in its turn.
  claim identical(@marks, old @marks) and @hand_turn == old @hand_turn
  claim mural.strokes.size - old mural.strokes.size == @done - old @done
  claim every k in old @done..@done {
    identical(mural.strokes[old mural.strokes.size + k - old @done].mark, @marks[k])
  }

  @strain = min(@strain + effort, 0.4)
  at = contact else return
  while @marks.get(@done) is some(mark) and @strain >= @effort_for(mark) {
    @strain -= @effort_for(mark)
    mural.paint(mark, Knock { time, at })
    @done += 1
  }
}

// The layer that's wearing away, or is just about to, if it still has enough grains to spare.
fn Painter.course_for_hand(self) -> Course? {
  soonest = max(@done, hosts_strokes)
  @courses.first_where(course => {
    course.first < soonest + stroke_count
      and max(soonest, course.first_spare) + stroke_count <= course.end
  })
}

pub fn Painter.can_add_hand(self) -> Bool {
  @hand_turn is none and @handprint is not none and @course_for_hand() is not none
}

// The hand goes in ahead of the rest of its layer, and pushes out the last of that one's
// retouching.
pub fn Painter.add_hand(edit self) {
  claim if old @can_add_hand() { @has_hand() } else { identical(self, old self) }
  claim @marks.size == old @marks.size and @done == old @done

  // The hand comes soon, and changes nothing that's painted or that tells the host.
  claim if old @can_add_hand() and @hand_turn is some(turn) {
    max(@done, 40) <= turn < max(@done, 40) + 12 and identical(@marks[..turn], (old @marks)[..turn])
  }

  // Only retouching is lost. Any other mark keeps its turn, or a later one in the same layer.
  claim every k, mark in old @marks {
    identical(@marks[k], mark) or any course in @courses {
      course.first <= k < course.end
        and (k >= course.first_spare or (k + 12 < course.end and identical(@marks[k + 12], mark)))
    }
  }

  if @hand_turn is not none { return }
  handprint = @handprint else return
  course = @course_for_hand() else return
  turn = max(max(@done, hosts_strokes), course.first)
  @marks =
    @marks[..turn] + handprint + @marks[turn..course.end - stroke_count] + @marks[course.end..]
  @hand_turn = turn
}

fn Painter.effort_for(self, mark: Mark) -> F32 {
  if @done < first_broad_strokes {
    0.08
  } else {
    min(0.017 + mark.length() * mark.radius(0.5) * 2e-4, 0.04)
  }
}
