// The state of the viewer, and what the user can do to it.
import ./inspection { Inspection }

// The inspection is frozen so that the event loop's copies of the state share it.
pub type App { pub readonly name: Text, pub readonly inspection: Frozen<Inspection> }

pub type Action = next_cutoff

pub fn App.new(take name: Text, take found: Inspection) -> App {
  App { name, inspection: Frozen.of(found) }
}

pub fn App.apply(edit self, action: Action) {
  match action {
    :next_cutoff => @use_next_cutoff()
  }
}

fn App.use_next_cutoff(edit self) {
  found = Inspection.new(copy @inspection.trace, @inspection.job, @inspection.cutoff.next())
  @inspection = Frozen.of(found)
}
