// The state of the viewer, and what the user can do to it.
import ./bands { Band }
import ./cursors { Cursors, next_stop }
import ./diagnosis { Diagnosis, diagnose }
import ./inspection { Inspection }
import ./magnification { dots_per_column }
import ./viewport { Room, Viewport, Window }

pub type App {
  pub readonly name: Text,
  // This is frozen so that the event loop's copies of the state share it.
  pub readonly inspection: Frozen<Inspection>,
  pub readonly cursors: Cursors,
  pub readonly viewport: Viewport = Viewport.new(),
  // The band that's magnified vertically, and that the cursors read their heights from.
  pub readonly band: Band = :roughness,
  // Whether the Ra between the cursors is shown in place of their distance.
  pub readonly shows_stretch: Bool = false,
  // Whether the causes are shown in place of the marks, the cursors and the scratches.
  is_explaining: Bool = false,
  // This is slow to work out on a long trace, so that's only done while it's wanted.
  pub readonly diagnosis: Diagnosis? = none,
}
  // The causes are never those of an earlier cutoff.
  claim if @is_explaining { @diagnosis == diagnose(@inspection) } else { @diagnosis is none }
  // Each cursor is on a sample of the trace.
  claim @cursors.a < @inspection.trace.heights.size and @cursors.b < @inspection.trace.heights.size

pub table Direction | sign: Int {
  back              | -1
  forward           | 1
}

// The ways to change how the trace is shown.
pub type Look = pan(Direction) | widen(Direction) | heighten(Direction) | next_band | fit

// The ways to move the active cursor.
pub type Move = column(Direction) | mark(Direction) | scratch(Direction) | end(Direction)

pub type Action = look(Look) | move(Move) | switch_cursor | next_cutoff | explain | switch_stretch

pub fn App.new(take name: Text, take found: Inspection) -> App {
  App { name, cursors: first_cursors(found), inspection: Frozen.of(found) }
}

// The cursors start on two neighboring marks, or else at the two ends of the trace.
fn first_cursors(found: Inspection) -> Cursors {
  if found.pattern is some(pattern) and pattern.stops is [a, b, ..] { return Cursors { a, b } }
  Cursors { a: 0, b: found.trace.heights.size - 1 }
}

pub fn App.window(self, room: Room) -> Window { @viewport.window(@inspection.trace, room) }

pub fn App.apply(edit self, action: Action, room: Room) {
  // Only a change of cutoff changes what's measured, and nothing changes the trace or the job.
  claim action is :next_cutoff or identical(@inspection, old @inspection)

  claim identical(@inspection.trace, old @inspection.trace)
    and @inspection.job == old @inspection.job

  // Panning, magnifying and swapping lines leave the cursors on their samples.
  claim if action is :look(_) | :explain | :switch_stretch { @cursors == old @cursors }

  // Neither the cursors nor the stretch can change the causes or the advice.
  claim action is :next_cutoff | :explain or identical(@diagnosis, old @diagnosis)

  // The stretch stays on or off until it's switched.
  claim (@shows_stretch != old @shows_stretch) == (action is :switch_stretch)

  match action {
    :look(change) => @look(change, room)
    :move(move) => @move(move, room)
    :switch_cursor => {
      @cursors.switch()
      @reveal_cursor(room)
    }
    :next_cutoff => @use_next_cutoff()
    :explain => {
      @is_explaining = not @is_explaining
      @diagnosis = if @is_explaining { diagnose(@inspection) } else { none }
    }
    :switch_stretch => @shows_stretch = not @shows_stretch
  }
}

fn App.look(edit self, change: Look, room: Room) {
  match change {
    :pan(direction) => @viewport.pan(direction.sign, @inspection.trace, room)
    :widen(direction) =>
      @viewport.widen(direction.sign, @cursors.active_sample(), @inspection.trace, room)
    :heighten(direction) => @viewport.heighten(direction.sign, @inspection, @band, room)
    :next_band => @band = Band.all[(Int(@band) + 1) % Band.all.size]
    :fit => @viewport = Viewport.new()
  }
}

fn App.move(edit self, move: Move, room: Room) {
  sample = @destination(move, room) else return
  @cursors.move_to(sample)
  if move is :scratch(_) { @viewport.center_on(sample) } else { @reveal_cursor(room) }
}

// Returns none if there's no mark or scratch to go to.
fn App.destination(self, move: Move, room: Room) -> Size? {
  from = @cursors.active_sample()
  last = @inspection.trace.heights.size - 1
  match move {
    :column(direction) =>
      (from + direction.sign * @window(room).samples_in(dots_per_column)).clamp(0, last)
    :mark(direction) => next_stop((try @inspection.pattern).stops, from, direction is :forward)
    :scratch(direction) =>
      next_stop(@inspection.scratches.map(scratch => scratch.sample), from, direction is :forward)
    :end(direction) => if direction is :forward { last } else { 0 }
  }
}

fn App.reveal_cursor(edit self, room: Room) {
  sample = @cursors.active_sample()
  if not @window(room).shows(sample) { @viewport.center_on(sample) }
}

fn App.use_next_cutoff(edit self) {
  @inspection = Frozen.of(@inspection.at_next_cutoff())
  if @is_explaining { @diagnosis = diagnose(@inspection) }
}
