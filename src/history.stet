// Undo and redo. Each step keeps a whole level, which shares its unchanged rows with the others.
import ./level { Level }

data Version { level: Level, revision: Int }

pub type History {
  // Every change gets a new number, and undo brings the old one back. So comparing this with the
  // number at the last save tells whether there's anything to save.
  pub readonly revision: Int = 0,
  pub readonly last_revision: Int = 0,
  past: List<Frozen<Version>> = [],
  future: List<Frozen<Version>> = [],
}
  claim are_up_to(@past, @last_revision) and are_up_to(@future, @last_revision)
  claim @revision <= @last_revision

spec fn are_up_to(versions: [Frozen<Version>], last: Int) -> Bool {
  every version in versions { version.revision <= last }
}

pub fn History.new() -> History { History {} }

// The levels that undo and redo would bring back.
pub spec fn History.step_back(self) -> Level? { @past.last()?.level }
pub spec fn History.step_on(self) -> Level? { @future.last()?.level }

// Records a change as a step of its own. `before` is the level that it changed.
pub fn History.add_step(edit self, take before: Level) {
  @past.push(Frozen.of(Version { level: before, revision: @revision }))
  @extend_step()
}

// Records a change that's undone together with the one before it.
pub fn History.extend_step(edit self) {
  @future.clear()
  @last_revision += 1
  @revision = @last_revision
}

// These two return whether there was a step to take.
pub fn History.undo(edit self, edit level: Level) -> Bool {
  travel(edit @past, edit @future, edit level, edit @revision)
}

pub fn History.redo(edit self, edit level: Level) -> Bool {
  travel(edit @future, edit @past, edit level, edit @revision)
}

fn travel(
  edit from: List<Frozen<Version>>,
  edit to: List<Frozen<Version>>,
  edit level: Level,
  edit revision: Int,
) -> Bool {
  next = from.pop() else return false
  to.push(Frozen.of(Version { level, revision }))
  (level, revision) = (next.level, next.revision)
  true
}
