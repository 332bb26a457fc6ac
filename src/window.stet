// Which of a test's runs a request is about. Every analysis and every link starts from a window.
import ./filters { Filters }

// The runs in a range of a test's that pass some filters. The range ends at a run that's been
// committed, and retired machines are those as of a change that has, so what a window holds never
// changes.
pub data Window { test_id: Int, test: Text, from: Int, through: Int, filters: Filters }

// How many runs it would hold without its filters.
pub fn Window.range_size(self) -> Int { max(@through - @from + 1, 0) }

// `id` has to be a machine whose runs the window keeps.
pub fn Window.on_machine(self, id: Int) -> Window {
  Window { ..self, filters: Filters { ..@filters, machine: id } }
}
