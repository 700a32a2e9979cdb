import shading { vec2 }
import ../art/sketch { Sketch }
import ../figures/species { Species }
import ../scenes/setting { Setting }
import ../scenes/sketches

test "specks come off only at a touch, and from the place that was touched" {
  var mural = Mural(1), plan = Sketch(1, 0)
  var painter = Painter(plan.fit(0))
  painter.grind(edit mural, 1, none, 1)
  expect mural.strokes.is_empty()
  painter.grind(edit mural, 0, vec2(0.5, 0), 2)
  expect mural.strokes.last()?.knock == Knock { time: 2, at: vec2(0.5, 0) }
}

fn paint_up_to(edit painter: Painter, edit mural: Mural, specks: Int) {
  while painter.done < specks {
    painter.strain = 0
    painter.grind(edit mural, painter.effort_for(painter.marks[painter.done]), vec2(0, 0), 1)
  }
}

// The forest with an Allosaurus has no grain to spare in its bright vein, and the fern plain has.
test "a hand is taken for just as long as there are twelve grains to spare, and is never cut short" {
  set_time_limit(2m)
  (setting, kind, last_chance) =
    each((Setting.forest, Species.allosaurus, 718), (Setting.fern_plain, Species.diplodocus, 788))
  var mural = Mural(1), plan = sketches.of_setting(setting, kind, 1, 0)
  (marks, print) = (plan.fit(0), hand.hand_in(plan))
  var painter = Painter(marks, courses: plan.courses(0), handprint: print)
  for specks in 0..=800 {
    paint_up_to(edit painter, edit mural, specks)
    var pressed = copy painter
    pressed.add_hand()
    expect painter.can_add_hand() == (specks <= last_chance)
    if specks > last_chance {
      expect pressed == painter
      continue
    }

    turn = match specks {
      0..=40 => 40
      589..=600 => 600
      719..=730 => 730
      else => specks
    }

    expect pressed.marks.size == 800 and pressed.marks[..turn + 12] == marks[..turn] + print
  }
}

test "a scene with no place for a hand takes no press" {
  var plan = Sketch(1, 0)
  marks = plan.fit(0)
  var painter = Painter(marks, courses: plan.courses(0))
  expect not painter.can_add_hand()
  painter.add_hand()
  expect painter.marks == marks
}
