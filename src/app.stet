// The state of the viewer, and what the user can do to it.
import ./bands { Band }
import ./inspection { Inspection }
import ./viewport { Room, Viewport, Window }

pub type App {
  pub readonly name: Text,
  // This is frozen so that the event loop's copies of the state share it.
  pub readonly inspection: Frozen<Inspection>,
  pub readonly viewport: Viewport = Viewport.new(),
  // The band that's magnified vertically.
  pub readonly band: Band = :roughness,
}

pub table Direction | sign: Int {
  back              | -1
  forward           | 1
}

// The ways to change how the trace is shown.
pub type Look = pan(Direction) | widen(Direction) | heighten(Direction) | next_band | fit

pub type Action = look(Look) | next_cutoff

pub fn App.new(take name: Text, take found: Inspection) -> App {
  App { name, inspection: Frozen.of(found) }
}

pub fn App.window(self, room: Room) -> Window { @viewport.window(@inspection.trace, room) }

pub fn App.apply(edit self, action: Action, room: Room) {
  // Only a change of cutoff changes what's measured.
  claim action is :next_cutoff or identical(@inspection, old @inspection)

  match action {
    :look(change) => @look(change, room)
    :next_cutoff => @use_next_cutoff()
  }
}

fn App.look(edit self, change: Look, room: Room) {
  match change {
    :pan(direction) => @viewport.pan(direction.sign, @inspection.trace, room)
    :widen(direction) =>
      @viewport.widen(direction.sign, @window(room).middle(), @inspection.trace, room)
    :heighten(direction) => @viewport.heighten(direction.sign, @inspection, @band, room)
    :next_band => @band = Band.all[(Int(@band) + 1) % Band.all.size]
    :fit => @viewport = Viewport.new()
  }
}

fn App.use_next_cutoff(edit self) {
  found = Inspection.new(copy @inspection.trace, @inspection.job, @inspection.cutoff.next())
  @inspection = Frozen.of(found)
}
