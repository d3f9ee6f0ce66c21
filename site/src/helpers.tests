// What several files of tests share. Helpers that need a browser are in page_helpers.tests.
import random
import ./lesson { Lesson, Mode }
import ./priorities { Operator, Preset, Priorities, top_level }
import ./tokens { scan }

pub fn lesson_on(
  text: Str,
  priorities: Priorities = Preset.standard.priorities(),
  mode: Mode = :watch,
) -> Lesson {
  Lesson(scan(text), priorities, mode: mode)
}

// Moves each operator to a random level, and regroups that level.
pub fn shuffled(start: Priorities, edit dice: random.Rng) -> Priorities {
  var priorities = copy start
  for operator in Operator.all {
    level = 1 + dice.below(top_level)
    priorities = priorities.moved(operator, level).regrouped(level)
  }

  priorities
}

// A sentence as a student reads it. This isn't the program's own way to strip the backticks, since
// the tests check that one.
pub fn unquoted(prose: Str) -> Text { prose.replace("`", "") }
