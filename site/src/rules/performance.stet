// The walk that's under way, what the page is playing by itself, and whether anyone is singing.
// They're one value, which changes only by a cue, so its claims hold whatever order cues come in.
import extra/undo
import ./chord { Chord, Flip }
import ./piece { Cut }
import ./scenes { Scene }
import ./timing { Length, Tempo }
import ./walk { Move, Walk, move_between }
import ./wall { Triangle, c_major }
import ./way_home

// A replay holds the whole walk, while `current` has the part that has been heard again.
pub type Plan = idle | walking_to(Triangle) | walking_home | scene(Scene) | replay(Walk)

pub type Performance {
  // This is none while the wall is dark.
  pub readonly current: Walk?,
  pub readonly plan: Plan = :idle,
  // The flips of the plan that are still to be played.
  pub readonly planned: List<Flip> = [],
  // The flip that brought the light here from next door, for the wall to act out and the subtitle
  // to tell. After Undo, that isn't the last flip of the walk.
  pub readonly last_move: Move? = none,
  // The flips that a replay went over to get here, which the subtitle tells instead. A cut can land
  // next door, so there may be a move as well.
  pub readonly last_cut: Cut? = none,
  pub readonly is_muted: Bool = false,
  pub readonly is_looping: Bool = false,
  is_resting: Bool = true,
  history: undo.History<Walk?> = undo.History<Walk?>.new(),
}
  claim @history.max_steps > 0
  claim if @plan is :idle { @planned.is_empty() } else { @current is not none }
  claim if @plan is :walking_to(target) and @current is some(walk) {
    wall.destination(walk.here(), @planned) == target
  }
  claim if @plan is :walking_home and @current is some(walk) {
    way_home.destination(walk.here().chord(), @planned) == walk.home()
  }
  claim if @plan is :replay(whole) and @current is some(walk) {
    walk.start() == whole.start() and walk.flips + @planned == whole.flips
  }
  claim if @plan is :replay(whole) and @current is some(walk) { walk.is_part_of(whole) }

// `resumed` is the walk that was under way before a reload.
pub fn Performance.new(take resumed: Walk?) -> Performance {
  claim result.sounding() is none and result.whole_walk() == resumed and not result.is_looping

  Performance { current: resumed }
}

pub fn Performance.lit(self) -> Triangle? { @current?.here() }

// The step of the frame that's lit.
pub fn Performance.step(self) -> Int? { @current?.flips.size }

// None is silence.
pub fn Performance.sounding(self) -> Chord? {
  claim result is none or result == @current?.here().chord()
  claim if @is_muted { result is none }

  if @is_resting or @is_muted { none } else { @lit()?.chord() }
}

// `advance` plays the plan's next flip, or a replay's next frame, and `stop` calls the plan off.
// The voices end at a `rest`, and `sing` brings them back.
pub type Cue =
  | flip(Flip)
  | choose(Triangle)
  | go_home
  | play(Scene)
  | replay
  | open(Walk)
  | make_home
  | new_walk
  | undo
  | advance
  | stop
  | rest
  | sing
  | toggle_mute
  | set_length(step: Int, length: Length)
  | set_tempo(Tempo)
  | toggle_loop

// What was sounding before a cue, and what is after it.
pub data SoundChange { from: Chord?, to: Chord?, is_cut: Bool }

pub fn Performance.apply(edit self, cue: Cue) -> SoundChange {
  // --- The sound ---

  claim result.from == old @sounding() and result.to == @sounding()

  // Silence would keep the rule about voices too, so every cue but these has to be heard.
  claim if cue is not :advance | :stop | :rest | :open(_) and not is_about_timing(cue) {
    @is_muted or @sounding() == @current?.here().chord()
  }

  claim if cue is :rest | :open(_) | :new_walk { @sounding() is none }
  claim (@is_muted != old @is_muted) == (cue is :toggle_mute)

  // --- Starting a plan ---

  claim if cue is :choose(target) and old @current is none {
    @current is some(walk) and walk.triangles == [target]
  }

  claim if cue is :choose(target) and not old @ignores(cue) and old @current is some(walk) {
    @plan == :walking_to(target) and will_be(@current, @planned, walk, walk.here().path_to(target))
  }

  // The way that's taken is the one that was offered.
  claim if cue is :go_home and not old @ignores(cue) and old @current is some(walk) {
    @plan is :walking_home and will_be(@current, @planned, walk, walk.way_home())
  }

  claim if cue is :replay and old @whole_walk() is some(whole) {
    will_be(@current, @planned, whole, [])
  }

  // --- Playing a plan ---

  claim if cue is :advance and old @can_advance() {
    @plan == old @plan and (@is_muted or @sounding() is not none)
  }

  // Outside a replay, each advance plays one flip.
  claim if cue is :advance and @plan is not :replay(_) and old @current is some(walk) {
    will_be(@current, @planned, walk, old @planned)
      and @planned.size == max(0, old @planned.size - 1)
  }

  // In a replay, it lights the next frame that's sung. If it goes over any, the voices slide.
  claim if cue is :advance and old @plan is :replay(whole) and old @step() is some(step) {
    piece.follows(whole, step, if old @can_advance() { @step() } else { none }, @is_looping)
      and (result.is_cut or @step() == step + 1 or @lit()?.chord() == old @lit()?.chord())
  }

  // These cues leave the plan alone.
  claim if cue is :rest | :sing | :toggle_mute | :toggle_loop or old @ignores(cue) {
    @current == old @current and @plan == old @plan and @planned == old @planned
  }

  // --- Ending a plan ---

  claim if cue is :flip(flip) and old @current is some(walk) {
    @plan is :idle and will_be(@current, @planned, walk, [flip])
  }

  // A replay that's stopped loses none of the walk.
  claim if cue is :stop { @plan is :idle and @current == old @whole_walk() }

  // --- Keeping the walk ---

  // Unless a cue is meant to replace the walk, it keeps all of it or goes on from the lit triangle.
  claim if not replaces_the_walk(cue) and old @current is some(walk) {
    (old @whole_walk() is some(whole) and will_be(@whole_walk(), [], whole, []))
      or (any flip: Flip { will_be(@whole_walk(), [], walk, [flip]) })
  }

  // A flip, a branch or a replay leaves the tempo and each frame's length as they were.
  claim if not replaces_the_walk(cue) and not is_about_timing(cue) {
    if old @whole_walk() is some(whole) and old @step() is some(step) {
      @whole_walk() is some(walk)
        and walk.tempo == whole.tempo
        and (walk.lengths == whole.lengths or walk.lengths == whole.lengths[..step + 1] + [:one])
    }
  }

  // One Undo brings back all of a walk that was cleared, or that a link took the place of.
  claim if cue is :new_walk | :open(_) and old @whole_walk() is some(whole) { @undone() == whole }

  // --- Lengths, tempo and Loop ---

  claim if cue is :set_length(step, length) and old @whole_walk() is some(whole) {
    @whole_walk()?.tempo == whole.tempo
      and @whole_walk()?.lengths
        == if whole.allows(step, length) {
          whole.lengths.with_item_at(step, length)
        } else {
          whole.lengths
        }
  }

  claim if cue is :set_tempo(tempo) and old @whole_walk() is some(whole) {
    @whole_walk()?.tempo == tempo and @whole_walk()?.lengths == whole.lengths
  }

  claim (@is_looping != old @is_looping) == (cue is :toggle_loop)

  // Timing starts no sound, calls off nothing, and leaves the flips and the way home as they were.
  claim if is_about_timing(cue) {
    @sounding() == old @sounding()
      and @current?.triangles == old @current?.triangles
      and @whole_walk()?.triangles == old @whole_walk()?.triangles
      and @whole_walk()?.flips == old @whole_walk()?.flips
      and @planned == old @planned
      and (@plan == old @plan or (@plan is :replay(_) and old @plan is :replay(_)))
  }

  // It's a step for Undo just when it changes the walk.
  claim if is_about_timing(cue) {
    if @whole_walk() == old @whole_walk() {
      @history == old @history
    } else {
      @undone() == old @whole_walk()
    }
  }

  // --- How the light got here ---

  // When the light moves, the flip that's shown is the one that it made, or none if it jumped.
  claim if old @lit() is some(left) and @lit() is some(reached) and left != reached {
    match @last_move {
      some(move) => move.from == left and move.to() == reached
      none => wall.lines_apart(left, reached) > 1
    }
  }

  // While the light stays where it is, no new flip is shown.
  claim if @lit() == old @lit() { @last_move is none or @last_move == old @last_move }
  claim if @current == old @current { @last_move == old @last_move }

  // Only an advance makes a cut. Its subtitle stays until the next advance, until another frame is
  // lit, or until Replay, a link or Undo.
  claim if cue is :advance and old @can_advance() {
    result.is_cut == (@last_cut is not none)
  } else if @lit() != old @lit() or @step() != old @step() or cue is :replay | :open(_) | :undo {
    not result.is_cut and @last_cut is none
  } else {
    not result.is_cut and @last_cut == old @last_cut
  }

  from = @sounding()
  var is_cut = false
  match cue {
    :flip(flip) => @flip(flip)
    :choose(triangle) => @choose(triangle)
    :go_home => @go_home()
    :play(scene) => @play(scene)
    :replay => @replay()
    :open(received) => @open(received)
    :make_home => @make_home()
    :new_walk => @change_to(none)
    :undo => @undo()
    :advance => is_cut = @advance()
    :stop => @stop()
    :rest => @is_resting = true
    :sing => @is_resting = false
    :toggle_mute => {
      @is_muted = not @is_muted
      @is_resting = false
    }
    :set_length(step, length) => @set_length(step, length)
    :set_tempo(tempo) => @set_tempo(tempo)
    :toggle_loop => @is_looping = not @is_looping
  }

  SoundChange { from, to: @sounding(), is_cut }
}

// Any cue that isn't one of these two kinds has to keep the walk, with its lengths and its tempo.
spec fn replaces_the_walk(cue: Cue) -> Bool { cue is :open(_) | :make_home | :new_walk | :undo }

spec fn is_about_timing(cue: Cue) -> Bool { cue is :set_length(..) | :set_tempo(_) | :toggle_loop }

// A replay carries on when it's asked to go where the light already is.
spec fn Performance.ignores(self, cue: Cue) -> Bool {
  @plan is :replay(_)
    and @current is some(walk)
    and (cue == :choose(walk.here()) or (cue is :go_home and walk.here().chord() == walk.home()))
}

// The walk that Undo would bring back.
spec fn Performance.undone(self) -> Walk? {
  var history = copy @history, walk = copy @current
  history.undo(edit walk)
  walk
}

// Once its planned flips are played, the current walk will be `earlier` with `more` after it.
spec fn will_be(current: Walk?, planned: [Flip], earlier: Walk, more: [Flip]) -> Bool {
  current is some(walk)
    and walk.start() == earlier.start()
    and walk.flips + planned == earlier.flips + more
}

pub proof fn a_walk_home_ends_at_home(performance: Performance) {
  require performance.plan is :walking_home and performance.planned.is_empty()
  claim performance.current is some(walk)
    and walk.triangles.last()?.chord() == walk.triangles[0].chord()
}

pub fn Performance.whole_walk(self) -> Walk? {
  if @plan is :replay(whole) { whole } else { @current }
}

pub fn Performance.can_undo(self) -> Bool { @history.can_undo() }

pub fn Performance.can_advance(self) -> Bool {
  not @planned.is_empty() or (@plan is :replay(_) and @is_looping)
}

// Puts a walk on the wall, calls off the plan, and returns the whole walk that was there. No cue
// calls this twice, so `last_move` is from where the light was last seen.
fn Performance.show(edit self, take next: Walk?) -> ignorable Walk? {
  if next?.here() != @lit() or next?.flips.size != @step() {
    @last_move = move_between(@lit(), next?.here())
    @last_cut = none
  }

  (before, plan) = (replace(edit @current, next), replace(edit @plan, :idle))
  @planned = []
  if plan is :replay(whole) { whole } else { before }
}

// Shows a walk and sings its chord, as a step that can be undone.
fn Performance.change_to(edit self, take next: Walk?) {
  before = @show(next)
  if before != @current { @history.record(before) }
  @is_resting = false
}

// Stops whatever the page is playing by itself. A replay skips to its end, so nothing is lost.
fn Performance.stop(edit self) {
  if @plan is :replay(whole) { @show(whole) }
  @plan = :idle
  @planned = []
}

// The same, but the light stays where it is, and sings. Undo can bring back the rest of a replay.
fn Performance.take_over(edit self) {
  if @plan is :replay(whole) and @current != whole { @history.record(whole) }
  @plan = :idle
  @planned = []
  @is_resting = false
}

// This branches off from a replay. On a dark wall there's nothing to flip, so the first key lights
// a triangle.
fn Performance.flip(edit self, which: Flip) {
  claim if old @current is some(walk) { will_be(@current, [], walk, [which]) }
  claim if old @lit() is some(left) { @last_move == Move { from: left, flip: which } }

  walk = @current else return @change_to(Walk(c_major))
  step = walk.flips.size
  next = if @plan is :replay(whole) { whole.branch(step, which) } else { walk.branch(step, which) }
  @take_over()
  @change_to(next)
}

// Plays the first of these flips, and returns the rest for the caller to plan.
fn Performance.play_first(edit self, take flips: List<Flip>) -> List<Flip> {
  // The rest lead to the same triangle as all of them did, and so to the same chord.
  claim if old @lit() is some(left) and @lit() is some(reached) {
    wall.destination(reached, result) == wall.destination(left, old flips)
  }

  claim if old @lit() is some(left) and @lit() is some(reached) {
    way_home.destination(reached.chord(), result) == way_home.destination(left.chord(), old flips)
  }

  if flips.is_empty() { @take_over() } else { @flip(flips.remove(0)) }
  flips
}

// Returns true if it made a cut.
fn Performance.advance(edit self) -> Bool {
  if not @can_advance() { return false }
  @is_resting = false
  if @plan is :replay(whole) and @step() is some(step) {
    next = piece.next_step(whole, step, @is_looping) else return false
    cut = piece.cut_between(whole, step, next)
    @replay_from(whole, next)
    @last_cut = cut
  } else {
    @play_next_flip()
  }

  @last_cut is not none
}

// This adds to the walk where it is, since `show` would call off the plan.
fn Performance.play_next_flip(edit self) {
  proved require @plan is not :replay(_) and not @planned.is_empty()

  @history.record(@current)
  edit walk = @current else return
  flip = @planned.remove(0)
  @last_move = Move { from: walk.here(), flip }
  @last_cut = none
  walk.flip(flip)
}

// The first choice lights a triangle. After that, the light walks to each one that's chosen. Only
// a flip branches off from a replay, so here and in `go_home` it goes on if there's none to make.
fn Performance.choose(edit self, triangle: Triangle) {
  @is_resting = false
  here = @lit() else return @change_to(Walk(triangle))
  if @plan is :replay(_) and here == triangle { return }
  @planned = @play_first(here.path_to(triangle))
  @plan = :walking_to(triangle)
}

fn Performance.go_home(edit self) {
  @is_resting = false
  walk = @current else return
  if @plan is :replay(_) and walk.here().chord() == walk.home() { return }
  @planned = @play_first(walk.way_home())
  @plan = :walking_home
}

// On a dark wall, C major is heard first.
fn Performance.play(edit self, scene: Scene) {
  if @current is none {
    @change_to(Walk(c_major))
    @planned = scene.flips()
  } else {
    @planned = @play_first(scene.flips())
  }

  @plan = :scene(scene)
}

fn Performance.replay(edit self) {
  if @whole_walk() is some(whole) { @replay_from(whole, 0) }
  @last_cut = none
  @is_resting = false
}

fn Performance.replay_from(edit self, take whole: Walk, step: Int) {
  @show(whole.up_to(step))
  @planned = whole.flips[step..]
  @plan = :replay(whole)
}

// A browser allows no sound before a click, so a walk from a link arrives in silence.
fn Performance.open(edit self, take received: Walk) {
  before = @show(received)
  @history.record(before)
  @last_cut = none
  @is_resting = true
}

// Begins a new walk, whose home is the chord that's lit.
fn Performance.make_home(edit self) {
  @take_over()
  if @lit() is some(lit) { @change_to(Walk(lit)) }
}

fn Performance.undo(edit self) {
  var earlier: Walk? = none
  if @history.undo(edit earlier) { @show(earlier) } else { @stop() }
  @last_cut = none
  @is_resting = false
}

fn Performance.set_length(edit self, step: Int, length: Length) {
  var revised = @whole_walk() else return
  revised.set_length(step, length)
  @retime(revised)
}

fn Performance.set_tempo(edit self, tempo: Tempo) {
  var revised = @whole_walk() else return
  revised.set_tempo(tempo)
  @retime(revised)
}

// Gives the walk other lengths or another tempo, as a step that can be undone. Its plan goes on.
fn Performance.retime(edit self, take revised: Walk) {
  proved require @whole_walk() is some(whole)
    and revised.triangles == whole.triangles
    and revised.flips == whole.flips

  if revised == @whole_walk() { return }
  @history.record(@whole_walk())
  if @plan is :replay(_) and @step() is some(step) {
    @replay_from(revised, step)
  } else {
    @current = revised
  }
}
