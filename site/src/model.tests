import ./priorities { Operator, Priorities }
import ./run { Run }
import ./tokens { Kind, Token, scan }
import ./yard { Problem }

pub type Reading = forms(bracketed: Text, postfix: Text) | refused(at: Int, problem: Problem)

// What the real parser made of an expression, to set beside the model's reading.
pub fn reading_of(run: Run) -> Reading {
  match run.outcome {
    :parsed(tree) => :forms(tree.bracketed(run.tokens), tree.postfix(run.tokens))
    :stopped(at, problem) => :refused(at, problem)
  }
}

pub fn model_reading(text: Str, priorities: Priorities) -> Reading {
  var model = Model { tokens: scan(text), priorities }
  form = model.expression(0) catch refused { return :refused(model.at, refused.problem) }
  if model.at == model.tokens.size {
    :forms(form, model.output.join(" "))
  } else {
    :refused(model.at, model.after_value(none).problem)
  }
}

// The model is a parser of another kind, which climbs priorities by recursion and has no stack. It
// gives the bracketed form, or fails with `at` on the token that it can't take. It writes the
// postfix form as it goes, and builds no tree.
type Model { tokens: List<Token>, priorities: Priorities, at: Int = 0, output: List<Text> = [] }
type Refused { problem: Problem }

// Says why what's next can't follow a whole value, inside the bracket at `opened` if there is one.
fn Model.after_value(self, opened: Size?) -> Refused {
  Refused {
    problem: match @tokens.get(@at)?.kind {
      some(:bad_number | :unknown) => :unreadable
      some(:comma) => :stray_comma
      some(:close) => :unopened
      some(_) => :missing_operator
      none => :unclosed(opened else panic("an expression may end here"))
    },
  }
}

fn Model.eat(edit self, kind: Kind) -> Bool {
  is_next = @tokens.get(@at)?.kind == kind
  if is_next { @at += 1 }
  is_next
}

fn Model.expression(edit self, lowest: Int) -> Text fails Refused {
  var text = @operand()
  while @tokens.get(@at)?.kind is some(:operator(operator))
      and @priorities.level(operator) >= lowest {
    @at += 1
    text = "({text} {operator.symbol} {@right_of(operator)})"
    @output.push(operator.symbol)
  }

  text
}

fn Model.right_of(edit self, operator: Operator) -> Text fails Refused {
  level = @priorities.level(operator)
  @expression(if @priorities.grouping(level) == :left { level + 1 } else { level })
}

fn Model.operand(edit self) -> Text fails Refused {
  if @eat(:number) or @eat(:name) {
    @output.push(@tokens[@at - 1].text)
    return @tokens[@at - 1].text
  }

  if @eat(:operator(:subtract)) {
    negated = @right_of(:negate)
    @output.push("neg")
    return "(-{negated})"
  }

  if @eat(:call) { return @rest_of_call() }
  if @tokens.get(@at)?.kind is some(:bad_number | :unknown) {
    fail Refused { problem: :unreadable }
  }

  opened = @at
  if not @eat(:open) { fail Refused { problem: :missing_value } }
  inner = @expression(0)
  if not @eat(:close) { fail @after_value(opened) }
  inner
}

fn Model.rest_of_call(edit self) -> Text fails Refused {
  opened = @at - 1
  start = copy @tokens[opened].text
  var arguments = List<Text>()
  if not @eat(:close) {
    arguments.push(@expression(0))
    while @eat(:comma) { arguments.push(@expression(0)) }
    if not @eat(:close) { fail @after_value(opened) }
  }

  @output.push(start.replace("(", ":{arguments.size}"))
  "{start}{arguments.join(", ")})"
}

pub type Infix = Operator where it != :negate
pub type Growth = append(Infix) | append_negative(Infix) | prepend(Infix) | negate | bracket | pass

// Every frame copies every tree, so tests that record frames keep to a few dozen tokens.
pub type FewGrowths = List<Growth> where it.size <= 10

pub fn grown(growths: [Growth]) -> Text {
  var text = "x"
  for number, growth in growths {
    text = match growth {
      :append(operator) => "{text} {operator.symbol} {number}"
      :append_negative(operator) => "{text} {operator.symbol} - {number}"
      :prepend(operator) => "{number} {operator.symbol} {text}"
      :negate => "- {text}"
      :bracket => "( {text} )"
      :pass => "f( {number} , {text} , g( ) )"
    }
  }

  text
}
