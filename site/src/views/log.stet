// Every step at once, as a textbook would list them.
import fields
import extra/data_table { column }
import ../session
import ./formula { Formula }
import ./prose { Prose }

data Line { step: Int, action: Text, stack: Text, postfix: Text }
Line is fields.Fields

pub view StepLog() {
  live columns = [
    column("step", "Step", sortable: false, width: 80),
    column("action", "Move", sortable: false, width: 240),
    column("stack", "Stack", sortable: false, width: 160, cell_class: "tokens"),
    column("postfix", "Trees, in postfix", sortable: false, cell_class: "tokens"),
  ]
  live lines = List.filled_by(session.last_step, index => {
    frame = session.frames[index + 1]
    Line {
      step: index + 1,
      action: frame.action,
      stack: frame.stack_text(session.labels),
      postfix: frame.postfix,
    }
  })

  live table = data_table.table(@lines, line => "{line.step}", @columns, is_paged: false)

  <data_table.Table class="log" table={@table} label="All the steps" cards={false}>
    view cell(line, field) {
      match field {
        "step" => <button
          class="link"
          aria-label="Go to step {line.step}"
          aria-current={if line.step == session.step { "step" }}
          on.click={session.go_to(line.step)}
        >
          "{line.step}"
        </button>
        "action" => <Prose text={line.action}/>
        else => <Formula text={@table.cell_text(line, field)}/>
      }
    }
  </data_table.Table>
}
