// The walk that's under way, what the page is playing by itself, and whether anyone is singing.
// They're one value, which changes only by a cue, so its claims hold whatever order cues come in.
import extra/undo
import ./chord { Chord, Flip }
import ./piece { Cut }
import ./scenes { Scene }
import ./timing { Length, Tempo }
import ./walk { Move, Walk, move_between }
import ./wall { Triangle, c_major }
import ./way_home

// A replay holds the whole walk, while `current` has the part that has been heard again.
pub type Plan = idle | walking_to(Triangle) | walking_home | scene(Scene) | replay(Walk)

pub type Performance {
  // This is none while the wall is dark.
  pub readonly current: Walk?,
  pub readonly plan: Plan = :idle,
  // The flips of the plan that are still to be played.
  pub readonly planned: List<Flip> = [],
  // The flip that brought the light here. After Undo, that isn't the last flip of the walk.
  pub readonly last_move: Move? = none,
  // This is none unless a replay has just gone over some flips to get here.
  pub readonly last_cut: Cut? = none,
  pub readonly is_muted: Bool = false,
  pub readonly is_looping: Bool = false,
  is_resting: Bool = true,
  history: undo.History<Walk?> = undo.History<Walk?>.new(),
}
  claim @history.max_steps > 0
  claim if @plan is :idle { @planned.is_empty() } else { @current is not none }
  claim if @plan is :walking_to(target) and @current is some(walk) {
    wall.destination(walk.here(), @planned) == target
  }
  claim if @plan is :walking_home and @current is some(walk) {
    way_home.destination(walk.here().chord(), @planned) == walk.home()
  }
  claim if @plan is :replay(whole) and @current is some(walk) {
    walk.start() == whole.start() and walk.flips + @planned == whole.flips
  }
  claim if @plan is :replay(whole) and @current is some(walk) { walk.is_part_of(whole) }

// `resumed` is the walk that was under way before a reload.
pub fn Performance.new(take resumed: Walk?) -> Performance {
  claim result.sounding() is none and result.whole_walk() == resumed and not result.is_looping

  Performance { current: resumed }
}

pub fn Performance.lit(self) -> Triangle? { @current?.here() }

// The step of the frame that's lit.
pub fn Performance.step(self) -> Int? { @current?.flips.size }

// None is silence.
pub fn Performance.sounding(self) -> Chord? {
  claim result is none or result == @current?.here().chord()
  claim if @is_muted { result is none }

  if @is_resting or @is_muted { none } else { @lit()?.chord() }
}

// `advance` plays the plan's next flip, or a replay's next frame, and `stop` calls the plan off.
// The voices end at a `rest`, and `sing` brings them back.
pub type Cue =
  | flip(Flip)
  | choose(Triangle)
  | go_home
  | play(Scene)
  | replay
  | open(Walk)
  | make_home
  | new_walk
  | undo
  | advance
  | stop
  | rest
  | sing
  | toggle_mute
  | set_length(step: Int, length: Length)
  | set_tempo(Tempo)
  | toggle_loop

// What was sounding before a cue, and what is after it.
pub data SoundChange { from: Chord?, to: Chord?, is_cut: Bool }

pub fn Performance.apply(edit self, cue: Cue) -> SoundChange {
  // --- The sound ---

  claim result.from == old @sounding() and result.to == @sounding()

  // Silence would keep the rule about voices too, so every cue but these has to be heard.
  claim if cue is not :advance | :stop | :rest | :open(_) and not is_about_timing(cue) {
    @is_muted or @sounding() == @current?.here().chord()
  }

  claim if cue is :rest | :open(_) | :new_walk { @sounding() is none }
  claim (@is_muted != old @is_muted) == (cue is :toggle_mute)

  // --- Starting a plan ---

  claim if cue is :choose(target) and old @current is none {
    @current is some(walk) and walk.triangles == [target]
  }

  claim if cue is :choose(target) and not old @ignores(cue) and old @current is some(walk) {
    @plan == :walking_to(target) and will_be(@current, @planned, walk, walk.here().path_to(target))
  }

  // The way that's taken is the one that was offered.
  claim if cue is :go_home and not old @ignores(cue) and old @current is some(walk) {
    @plan is :walking_home and will_be(@current, @planned, walk, walk.way_home())
  }

  claim if cue is :replay and old @whole_walk() is some(whole) {
    will_be(@current, @planned, whole, [])
  }

  // --- Playing a plan ---

  claim if cue is :advance and old @can_advance() {
    @plan == old @plan and (@is_muted or @sounding() is not none)
  }

  // Outside a replay, each advance plays one flip.
  claim if cue is :advance and @plan is not :replay(_) and old @current is some(walk) {
    will_be(@current, @planned, walk, old @planned)
      and @planned.size == max(0, old @planned.size - 1)
  }

  // In a replay, it lights the next frame that's sung. If it goes over any, the voices slide.
  claim if cue is :advance and old @plan is :replay(whole) and old @step() is some(step) {
    piece.follows(whole, step, if old @can_advance() { @step() } else { none }, @is_looping)
      and (result.is_cut or @step() == step + 1 or @lit()?.chord() == old @lit()?.chord())
  }

  // These cues leave the plan alone.
  claim if cue is :rest | :sing | :toggle_mute | :toggle_loop or old @ignores(cue) {
    @current == old @current and @plan == old @plan and @planned == old @planned
  }

  // --- Ending a plan ---

  claim if cue is :flip(flip) and old @current is some(walk) {
    @plan is :idle and will_be(@current, @planned, walk, [flip])
  }

  // A replay that's stopped loses none of the walk.
  claim if cue is :stop { @plan is :idle and @current == old @whole_walk() }

  // --- Keeping the walk ---

  // Unless a cue is meant to replace the walk, it keeps all of it or goes on from the lit triangle.
  claim if not replaces_the_walk(cue) and old @current is some(walk) {
    (old @whole_walk() is some(whole) and will_be(@whole_walk(), [], whole, []))
      or (any flip: Flip { will_be(@whole_walk(), [], walk, [flip]) })
  }

  // A flip, a branch or a replay leaves the tempo and each frame's length as they were.
  claim if not replaces_the_walk(cue) and not is_about_timing(cue) {
    if old @whole_walk() is some(whole) and old @step() is some(step) {
      @whole_walk() is some(walk)
        and walk.tempo == whole.tempo
        and (walk.lengths == whole.lengths or walk.lengths == whole.lengths[..step + 1] + [:one])
    }
  }

  // One Undo brings back all of a walk that was cleared, or that a link took the place of.
  claim if cue is :new_walk | :open(_) and old @whole_walk() is some(whole) { @undone() == whole }

  // --- Lengths, tempo and Loop ---

  claim if cue is :set_length(step, length) and old @whole_walk() is some(whole) {
    @whole_walk()?.tempo == whole.tempo
      and @whole_walk()?.lengths
        == if whole.allows(step, length) {
          whole.lengths.with_item_at(step, length)
        } else {
          whole.lengths
        }
  }

  claim if cue is :set_tempo(tempo) and old @whole_walk() is some(whole) {
    @whole_walk()?.tempo == tempo and @whole_walk()?.lengths == whole.lengths
  }

  claim (@is_looping != old @is_looping) == (cue is :toggle_loop)

  // Timing starts no sound, calls off nothing, and leaves the flips and the way home as they were.
  claim if is_about_timing(cue) {
    @sounding() == old @sounding()
      and @current?.triangles == old @current?.triangles
      and @whole_walk()?.triangles == old @whole_walk()?.triangles
      and @whole_walk()?.flips == old @whole_walk()?.flips
      and @planned == old @planned
      and (@plan == old @plan or (@plan is :replay(_) and old @plan is :replay(_)))
  }

  // It's a step for Undo just when it changes the walk.
  claim if is_about_timing(cue) {
    if @whole_walk() == old @whole_walk() {
      @history == old @history
    } else {
      @undone() == old @whole_walk()
    }
  }

  // --- How the light got here ---

  // When the light moves, the flip that's shown is the one that it made, or none if it jumped.
  claim if old @lit() is some(left) and @lit() is some(reached) and left != reached {
    match @last_move {
      some(move) => move.from == left and move.to() == reached
      none => wall.lines_apart(left, reached) > 1
    }
  }

  // While the light stays where it is, no new flip is shown.
  claim if @lit() == old @lit() { @last_move is none or @last_move == old @last_move }
  claim if @current == old @current { @last_move == old @last_move }

  // Only an advance makes a cut. Its subtitle stays until the next one, until another frame is lit,
  // or until Replay, a link or Undo.
  claim if cue is :advance and old @can_advance() {
    result.is_cut == (@last_cut is not none)
  } else if @lit() != old @lit() or @step() != old @step() or cue is :replay | :open(_) | :undo {
    not result.is_cut and @last_cut is none
  } else {
    not result.is_cut and @last_cut == old @last_cut
  }

  (from, origin, step) = (@sounding(), @lit(), @step())
  (is_advance, passing_step) = (cue is :advance and @can_advance(), @passing_step())
  match cue {
    :flip(flip) => @flip(flip)
    :choose(triangle) => @choose(triangle)
    :go_home => @go_home()
    :play(scene) => @play(scene)
    :replay => @replay()
    :open(received) => @open(received)
    :make_home => @make_home()
    :new_walk => @new_walk()
    :undo => @undo()
    :advance => @advance()
    :stop => @stop()
    :rest => @is_resting = true
    :sing => @is_resting = false
    :toggle_mute => {
      @is_muted = not @is_muted
      @is_resting = false
    }
    :set_length(frame_step, length) => @set_length(frame_step, length)
    :set_tempo(tempo) => @set_tempo(tempo)
    :toggle_loop => @is_looping = not @is_looping
  }

  // Once a branch has gone on from the lit frame, that's no longer the last, and can be passing.
  if cue is :flip(_) | :choose(_) | :go_home | :play(_) and passing_step is some(passing) {
    if edit @current is some(walk) { walk.set_length(passing, :passing) }
  }

  has_moved = @lit() != origin or @step() != step
  if has_moved { @last_move = move_between(origin, @lit()) }
  cut = if is_advance { @cut_from(step) } else { none }
  if has_moved or is_advance or cue is :replay | :open(_) | :undo { @last_cut = cut }
  SoundChange { from, to: @sounding(), is_cut: cut is not none }
}

// Any cue that isn't one of these two kinds has to keep the walk, with its lengths and its tempo.
spec fn replaces_the_walk(cue: Cue) -> Bool { cue is :open(_) | :make_home | :new_walk | :undo }

spec fn is_about_timing(cue: Cue) -> Bool { cue is :set_length(..) | :set_tempo(_) | :toggle_loop }

// A replay carries on when it's asked to go where the light already is.
spec fn Performance.ignores(self, cue: Cue) -> Bool {
  @plan is :replay(_)
    and @current is some(walk)
    and (cue == :choose(walk.here()) or (cue is :go_home and walk.here().chord() == walk.home()))
}

// The walk that Undo would bring back.
spec fn Performance.undone(self) -> Walk? {
  var history = copy @history, walk = copy @current
  history.undo(edit walk)
  walk
}

// Once its planned flips are played, the current walk will be `earlier` with `more` after it.
spec fn will_be(current: Walk?, planned: [Flip], earlier: Walk, more: [Flip]) -> Bool {
  current is some(walk)
    and walk.start() == earlier.start()
    and walk.flips + planned == earlier.flips + more
}

pub proof fn a_walk_home_ends_at_home(performance: Performance) {
  require performance.plan is :walking_home and performance.planned.is_empty()
  claim performance.current is some(walk)
    and walk.triangles.last()?.chord() == walk.triangles[0].chord()
}

pub fn Performance.whole_walk(self) -> Walk? {
  if @plan is :replay(whole) { whole } else { @current }
}

pub fn Performance.can_undo(self) -> Bool { @history.can_undo() }

// Shows a walk and sings its chord, as a step that can be undone.
fn Performance.change_to(edit self, take next: Walk?) {
  proved require @plan is :idle

  if next != @current { @history.record(@current) }
  @current = next
  @is_resting = false
}

pub fn Performance.can_advance(self) -> Bool {
  not @planned.is_empty() or (@plan is :replay(_) and @is_looping)
}

// The lit frame, if it has been made passing while a replay was singing it.
fn Performance.passing_step(self) -> Int? {
  step = try @step()
  if @plan is :replay(whole) and whole.lengths[step] == :passing { step } else { none }
}

fn Performance.cut_from(self, step: Int?) -> Cut? {
  if @plan is :replay(whole) { piece.cut_between(whole, try step, try @step()) } else { none }
}

fn Performance.advance(edit self) {
  if not @can_advance() { return }
  @is_resting = false
  if @plan is :replay(whole) and @step() is some(step) {
    if piece.next_step(whole, step, @is_looping) is some(next) { @replay_from(whole, next) }
    return
  }

  @history.record(@current)
  if edit @current is some(walk) { walk.flip(@planned.remove(0)) }
}

fn Performance.replay_from(edit self, take whole: Walk, step: Int) {
  @current = whole.up_to(step)
  @planned = whole.flips[step..]
  @plan = :replay(whole)
}

// Stops whatever the page is playing by itself. A replay skips to its end, so nothing is lost.
fn Performance.stop(edit self) {
  if @plan is :replay(whole) { @current = whole }
  @plan = :idle
  @planned = []
}

// The same, but the light stays where it is, and sings. Undo can bring back the rest of a replay.
fn Performance.take_over(edit self) {
  if @plan is :replay(whole) and @current != whole { @history.record(whole) }
  @plan = :idle
  @planned = []
  @is_resting = false
}

// On a dark wall there's nothing to flip, so the first key lights a triangle.
fn Performance.flip(edit self, which: Flip) {
  @take_over()
  var next = copy @current else return @change_to(Walk(c_major))
  next.flip(which)
  @change_to(next)
}

// The first choice lights a triangle. After that, the light walks to each one that's chosen. Only
// a flip branches off from a replay, so here and in `go_home` it goes on if there's none to make.
fn Performance.choose(edit self, triangle: Triangle) {
  @is_resting = false
  if @plan is :replay(_) and @lit() == triangle { return }
  @take_over()
  here = @lit() else return @change_to(Walk(triangle))
  @planned = here.path_to(triangle)
  @plan = :walking_to(triangle)
  @advance()
}

fn Performance.go_home(edit self) {
  @is_resting = false
  if @plan is :replay(whole) and @lit()?.chord() == whole.home() { return }
  @take_over()
  walk = @current else return
  @planned = walk.way_home()
  @plan = :walking_home
  @advance()
}

// On a dark wall, C major is heard first.
fn Performance.play(edit self, scene: Scene) {
  @take_over()
  was_dark = @current is none
  if was_dark { @change_to(Walk(c_major)) }
  @planned = scene.flips()
  @plan = :scene(scene)
  if not was_dark { @advance() }
}

fn Performance.replay(edit self) {
  @stop()
  @is_resting = false
  if @current is some(whole) { @replay_from(whole, 0) }
}

// A browser allows no sound before a click, so a walk from a link arrives in silence.
fn Performance.open(edit self, take received: Walk) {
  @stop()
  @history.record(@current)
  @current = received
  @is_resting = true
}

// Begins a new walk, whose home is the chord that's lit.
fn Performance.make_home(edit self) {
  @take_over()
  if @lit() is some(lit) { @change_to(Walk(lit)) }
}

fn Performance.new_walk(edit self) {
  @stop()
  @change_to(none)
}

fn Performance.undo(edit self) {
  @stop()
  @history.undo(edit @current)
  @is_resting = false
}

fn Performance.set_length(edit self, step: Int, length: Length) {
  var revised = @whole_walk() else return
  revised.set_length(step, length)
  @retime(revised)
}

fn Performance.set_tempo(edit self, tempo: Tempo) {
  var revised = @whole_walk() else return
  revised.set_tempo(tempo)
  @retime(revised)
}

// Gives the walk other lengths or another tempo, as a step that can be undone. Its plan goes on.
fn Performance.retime(edit self, take revised: Walk) {
  proved require @whole_walk() is some(whole)
    and revised.triangles == whole.triangles
    and revised.flips == whole.flips

  if revised == @whole_walk() { return }
  @history.record(@whole_walk())
  if @plan is :replay(_) and @step() is some(step) {
    @replay_from(revised, step)
  } else {
    @current = revised
  }
}
