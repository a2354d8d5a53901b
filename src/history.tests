// How much memory the steps of undo take.
import tasks
import ./app { App }
import ./board { Board }
import ./commands { Action }
import ./level { Object }
import ./object_list { ObjectList }
import ./samples { at, example_text, set_from }

const edits = 50

// A dab takes about half of this on a map of 200x200.
const bytes_per_edit = 32_000

// There's a tree on every other tile of the first rows, and a copy of one.
fn forest(rows: Int) -> App {
  trees = List.filled_by(100 * rows, n => Object { stamp: "tree", at: at(n % 100 * 2, n / 100) })
  board = Board.new(set_from(example_text()), 200, 200, 'g')
  var app = App.new(Level { board, objects: ObjectList.of(trees) })
  for action in [Action.start_box, :copy_box] { app.perform(action) }
  app
}

type Edit = dab | stamp | pen | paste | remove | cut | mirror

// Each of these starts on a tree, and adds, removes or moves one object, apart from the dab.
fn Edit.actions(self) -> List<Action> {
  (right, left) = (Action.move(1, 0), Action.move(-1, 0))
  match self {
    :dab => [:select(3), :put]
    :stamp => [right, :next_tool, :put, :next_tool, :next_tool, left]
    :pen => [:next_tool, :toggle_pen, right, :next_tool, :next_tool, left]
    :paste => [right, :start_preview, :paste, :leave, left]
    :remove => [:remove_object]
    :cut => [:start_box, :cut_box]
    :mirror => [:start_box, right, :mirror_box, left]
  }
}

test "any edit of one object takes about as much memory as a dab, however many there are" {
  set_time_limit(120s)
  (kind, rows) = (each(Edit.all), each(1, 100))
  start = forest(rows)
  steps = tasks.isolated(limits: tasks.Limits { memory: edits * bytes_per_edit }, () => {
    var app = copy start
    for index in 0..edits {
      app.perform(:move(2 * index - app.cursor.x, 0))
      app.perform(:move(0, index * rows / edits - app.cursor.y))
      for action in kind.actions() { app.perform(action) }
    }

    app.history.revision
  })

  expect steps == edits
}
