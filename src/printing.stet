// Words the library's answers for a terminal.
import butchery { Plan }

pub fn accepted(plan: Plan) -> Text {
  var text = "No two cuts claim the same meat."
  unused = plan.unused_meat()
  if not unused.is_empty() { text += "\nNo finished cut uses: {unused.join(", ")}" }
  text
}
