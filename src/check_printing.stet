// Words the answer to `check` for a terminal.
import butchery { Plan }

pub fn check_text(plan: Plan) -> Text {
  var text = "No two cuts claim the same meat."
  unused = plan.unused_meat()
  if not unused.is_empty() { text += "\nNo finished cut uses: {unused.join(", ")}" }
  text
}
