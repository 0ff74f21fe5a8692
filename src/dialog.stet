// Draws a form as a dialog.
import extra/term_ui as ui
import extra/tui
import ./form { Form, Purpose }
import ./order { Order }
import ./row { Importance }
import ./seconds { time_text }

pub type Outcome = open | submitted | canceled

table Field  | label: Str   | hint: Str {
  title      | "Title"      | ""
  time       | "Time"       | "such as 06:30"
  length     | "Length"     | "such as 3:25"
  overlap    | "Overlap"    | "how much of its end may be faded"
  importance | "Importance" | ""
  actual     | "It ran for" | "such as 3:25, or blank for none"
}

fn layout(purpose: Purpose, order: Order) -> (Text, List<Field>) {
  match purpose {
    :sign_on => ("Sign-on", [:time])
    :new_item(_) => ("New item", [:title, :length, :overlap, :importance])
    :change_item(_) => ("Edit the item", [:title, :length, :overlap, :importance])
    :new_bulletin => ("New fixed bulletin", [:title, :time, :length])
    :change_bulletin(_, time) => ("Edit the bulletin at {time_text(time)}", [:title, :length])
    :actual(index) => ("Actual duration of {order.rows[index].title}", [:actual])
  }
}

pub fn show(edit form: Form, order: Order) -> Outcome {
  (title, fields) = layout(form.purpose, order)
  var outcome = Outcome.open
  ui.dialog("form", title, width: :fixed(60), () => {
    for field in fields {
      ui.row(() => {
        style = if ui.has_focus(field.name) { ui.theme().focus } else { tui.Style {} }
        ui.label(field.label, style: style, width: :fixed(12))
        if input(edit form, field) { outcome = :submitted }
      })
    }

    ui.label(form.problem, style: ui.theme().error)
    ui.label(help(fields), style: ui.theme().muted)
    if ui.is_pressed(:enter) { outcome = :submitted }
    if ui.is_pressed(:escape) { outcome = :canceled }
  })

  outcome
}

fn help(fields: [Field]) -> Text {
  tab = if fields.size > 1 { "  Tab next field" } else { "" }
  arrows = if ui.has_focus(Field.importance.name) { "  ←→ choose" } else { "" }
  "Enter done  Esc cancel{tab}{arrows}"
}

// Returns true if the field took an Enter.
fn input(edit form: Form, field: Field) -> Bool {
  edit text = match field {
    :title => form.title
    :time => form.time
    :length | :actual => form.length
    :overlap => form.overlap
    :importance => {
      var position = Size(Int(form.importance))
      ui.tabs(field.name, Importance.all.map(importance => importance.name), edit position)
      form.importance = Importance.all[position]
      return false
    }
  }

  ui.text_input(field.name, edit text, placeholder: field.hint)
}
