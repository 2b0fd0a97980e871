// The steps that the kinds of course in kinds.stet are made of.
part of layout

// A course while it's being added to the network.
type Sketch {
  course: read Course,
  stitches: [Stitch],
  below: Track,
  stage: Stage,
  is_closed: Bool,
  legs: List<List<Leg>>,
  runs: List<Run>,
  positions: List<F64>,

  // `place` sets these, and the later steps refine them.
  fitted: Fitting = Fitting { links: [] },
  resting: List<Vector> = [],  // where each top would be if its neighbors didn't pull on it
  posts: List<Span?> = [],
}

fn Sketch.new(course: Course, below: Track, stage: Stage) -> Sketch {
  is_closed = below.is_closed and seam.closes(course, below.course)
  var legs = gauge.legs_of(course.stitches)
  if below.form is :rounds and not below.is_closed { keep_off_opening(edit legs, below.size()) }
  runs = guess.runs_of_chains(course.stitches, is_closed)
  positions = guess.positions_of(legs, runs, below.size())
  Sketch { course, stitches: course.stitches, below, stage, is_closed, legs, runs, positions }
}

// Feet spread a little past the ends of a space, but an open round has nothing beyond its ends.
fn keep_off_opening(edit legs: [List<Leg>], lap: Int) {
  for edit own in legs {
    for edit leg in own {
      if leg.place.kind is not :space { continue }
      start = lap * leg.place.first.floor_div(lap)
      leg.position = leg.position.clamp(F64(start), F64(start + lap - 1))
    }
  }
}

fn Sketch.top(self, index: Int) -> Int { @stage.points + index }

fn Sketch.height(self, index: Int) -> F64 { gauge.height(@stitches[index]) + @fitted.lift }

fn Sketch.corners(self) -> Int {
  if @is_closed { polygon.corners_of(@course) } else { 0 }
}

fn Sketch.tops_over_below(self, network: Network) -> List<Vector> {
  guess.tops_of(network, @below, @stitches, @runs, @positions)
}

// Adds the tops to the network.
fn Sketch.place(edit self, edit network: Network, tops: [Vector], take fitted: Fitting) {
  @resting = tops.map(top => top + top.normalize_or_zero().scale(fitted.lift))
  network.points.extend(@resting)
  @posts = List.filled(tops.size, none)
  @fitted = fitted
}

fn Sketch.place_as_row(edit self, edit network: Network, pitch: F64) {
  tops = @tops_over_below(network)
  @place(edit network, tops, fitting.of_row(@stitches, pitch))
}

fn Sketch.place_as_round(edit self, edit network: Network, tops: [Vector]) {
  room = gauge.total_width(@stitches, gauge.squeezed_chain, gauge.width)
  @place(edit network, tops, fitting.of_round(@course, tops, @is_closed, room, @corners()))
}

fn Sketch.place_as_polygon(edit self, edit network: Network, tops: [Vector]) {
  room = polygon.width_of(@stitches, @runs)
  @place(edit network, tops, fitting.of_round(@course, tops, @is_closed, room, @corners()))
  polygon.narrow_fans(edit @legs, @stitches, @fitted.lift)
}

fn Sketch.stand_in_ring(edit self, edit network: Network, radius: F64) {
  for index, stitch in @stitches {
    if stitch.feet.is_empty() { continue }
    @posts[index] = tie_to_center(edit network, radius + @height(index), @top(index))
  }
}

fn Sketch.stand_on_below(edit self, edit network: Network) {
  for index, stitch in @stitches {
    keep_clear(edit network, @below, @positions[index], @top(index))
    if stitch.feet.is_empty() { continue }
    tie_down(edit network, @below, @legs[index], @height(index), @top(index))
    @raise_post(edit network, index)
  }
}

fn Sketch.stand_on_board(edit self, edit network: Network, pitch: F64, shifts: [F64]) {
  for index, stitch in @stitches {
    keep_clear(edit network, @below, @positions[index], @top(index))
    if stitch.feet.is_empty() { continue }
    hold_up(edit network, @below, @legs[index], stitch, pitch, shifts[index], @top(index))
    @raise_post(edit network, index)
  }
}

fn Sketch.raise_post(edit self, edit network: Network, index: Int) {
  @posts[index] = stand_post(edit network, @below, @legs[index], @top(index))
  @resting[index] = resting_top(network, @below, @legs[index], @height(index))
}

fn Sketch.arch_chains(edit self, edit network: Network) {
  corners = @corners()
  for at in 0..@runs.size {
    bend = @arch_bend(at, corners)
    @bend_run(edit network, at, bend)
  }
}

// The short spaces in a polygon's sides barely bend, and the rest arch as any chains do.
fn Sketch.arch_polygon_chains(edit self, edit network: Network) {
  corners = @corners()
  for at in 0..@runs.size {
    bend = if polygon.lies_flat(@runs[at], @stitches) {
      least_bend / F64(@runs[at].size())
    } else {
      @arch_bend(at, corners)
    }

    @bend_run(edit network, at, bend)
  }
}

// Shortens a run's links to take up some of its slack, and returns the bend at each of its chains.
fn Sketch.arch_bend(edit self, at: Int, corners: Int) -> F64 {
  least = max(polygon.corner_bend(@runs[at], @stitches, corners), least_bend)
  max(take_up_slack(edit @fitted.links, @runs[at], @resting), least)
}

fn Sketch.bend_run(self, edit network: Network, at: Int, bend: F64) {
  arch(edit network, @stage.points, @stitches.size, @is_closed, @runs[at], -@below.side() * bend)
}

// Holds the edges at the angle `up`, and the arches square to that.
fn Sketch.hold_upright(self, edit network: Network, up: F64) {
  straighten_edges(edit network, @stitches, @posts, @below.size(), up)
  for run in @runs { level_arch(edit network, @stage.points, @stitches, run, up) }
}

fn Sketch.link_tops(self, edit network: Network, is_blocked: Bool = false) {
  tie_along(edit network, @stage.points, @posts, @fitted.links, @below.side(), is_blocked)
}

fn Sketch.finish(take self) -> Joined {
  Joined { stage: @stage, legs: @legs, posts: @posts, is_closed: @is_closed, pitch: @fitted.pitch }
}
