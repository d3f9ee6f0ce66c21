import ./helpers { lesson_on }
import ./priorities { Preset }

// Tries all six at every step, and lists the ones that moved.
fn accepted(text: Str) -> Text {
  var lesson = lesson_on(text, mode: :practise), found = List<Text>()
  while lesson.is_asking() {
    for choice in Choice.all {
      var tried = copy lesson
      tried.answer(:choose(choice))
      if tried.step != lesson.step { found.push(choice.label) }
    }

    lesson.answer(:show_me)
  }

  found.join(" ")
}

test accepted {
  "max(1 + 2, -3)" => "Push Plant Push Plant Pop Drop Push Plant Pop Pop Finish"
  "(f())"          => "Push Push Pop Drop Finish"
  "(1 + 2"         => "Push Plant Push Plant Pop Stop"
  "1 + 2)"         => "Plant Push Plant Pop Stop"
  "1 + 2 x"        => "Plant Push Plant Stop"
  "$"              => "Stop"
}

type Deed = answer(Answer) | get_right(u8) | look(u8) | change(Preset)

// The model keeps every answer that still counts, as its step and what it would be marked by
// itself. It learns the moves from the headings that Watch shows.
type Diary { answers: List<(Int, Mark)> = [], step: Int = 0 }

fn Diary.made(self) -> Int { @answers.count(entry => entry.1 != :missed) }

fn Diary.marks(self) -> List<Mark> {
  List.filled_by(@made(), at => @answers.filter(entry => entry.0 == at + 1)[0].1)
}

fn Diary.note(edit self, given: Answer, headings: [Text]) {
  if @step != @made() or @step == headings.size { return }
  mark: Mark = match given {
    :show_me => :shown
    :choose(choice) if choice == named_by(headings[@step]) => :right
    else => :missed
  }

  @answers.push((@step + 1, mark))
  @step = @made()
}

fn named_by(heading: Str) -> Choice {
  Choice.from_name(heading.replace("End", "Drop").cut(' ').0.lower_ascii())
    else panic("no such choice")
}

fn headings_in_watch(text: Str, preset: Preset) -> List<Text> {
  lesson_on(text, priorities: preset.priorities()).frames[1..].map(frame => frame.action)
}

test "marks come from first answers, whatever the student does" (deeds: List<Deed>) {
  text = each("-1 ^ 2 - f(3 + 4 * 5, 6) - 7", "(1 * 2 + 3 - 4")
  var lesson = lesson_on(text, mode: :practise)
  var diary = Diary {}
  var headings = headings_in_watch(text, :standard)
  for deed in deeds {
    match deed {
      :answer(given) => {
        lesson.answer(given)
        diary.note(given, headings)
      }
      :get_right(count) => for _ in 0..=Int(count) % 6 {
        given = Answer.choose(named_by(headings.get(diary.step) else "Finish"))
        lesson.answer(given)
        diary.note(given, headings)
      }
      :look(step) => {
        lesson.go_to(step)
        diary.step = min(Int(step), diary.made())
      }
      :change(preset) => {
        lesson.change_table(preset.priorities())
        earlier = replace(edit headings, headings_in_watch(text, preset))
        made = List.filled_by(diary.made(), at => at + 1)
        first = made.first_where(step => earlier[step - 1] != headings[step - 1])
        expect lesson.known_difference() == first
        if first is some(step) {
          diary.answers.retain(entry => entry.0 < step)
          diary.step = step - 1
        }
      }
    }

    expect lesson.step == diary.step and lesson.attempt?.marks == diary.marks()
  }
}

test "a change loses the miss on a later step, and switching back brings no mark back" {
  var lesson = lesson_on("8 - 3 - 2", mode: :practise)
  for _ in 0..5 { lesson.answer(:show_me) }
  lesson.answer(:choose(:stop))
  lesson.go_to(1)
  lesson.change_table(Preset.rightward.priorities())
  expect lesson.known_difference() == 4 and lesson.step == 3

  lesson.change_table(Preset.standard.priorities())
  expect lesson.known_difference() is none and lesson.last_step() == 3
  lesson.answer(:choose(:pop))
  mine = lesson.attempt else panic("this is Practise")
  expect mine.score() == "1 of 4 right first time" and mine.steps_marked(:shown) == [1, 2, 3]
  expect lesson.known_difference() == 4
}

test "the widest and the deepest expressions that fit can be missed at their last step" {
  set_time_limit(120s)
  var lesson = lesson_on(each("-1" + "+1".repeat(149), "-".repeat(299) + "1"), mode: :practise)
  steps = lesson.run.moves.size
  for step in 1..steps { lesson.answer(:choose(named_by(lesson.frames[step].action))) }
  lesson.answer(:choose(:stop))
  lesson.answer(:choose(:finish))
  expect lesson.attempt?.score() == "{steps - 1} of {steps} right first time"
}
