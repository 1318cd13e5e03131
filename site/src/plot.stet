// Draws a loop on graph paper, with the gap where it should have closed.
import extra/zoomable { Zoomable }
import ../../share/course { CourseLeg }
import ../../share/traverse { Leg, Stride, Traverse }
import ./plot_frame {
  Frame, Point, Station, beside, course_stations, height, is_clockwise, stations, width,
}

// `marked` has the positions of the legs to draw attention to. `alternative` is another way that
// the walk may have gone, which is drawn dashed. `course` is drawn faintly underneath, and the
// legs that are `off` it have their numbers boxed.
pub view Plot(
  stride: Stride,
  legs: [Leg],
  marked: [Int] = [],
  alternative: [Leg] = [],
  course: [CourseLeg] = [],
  off: [Int] = [],
) {
  <Paper
    walked={stations(stride, legs)}
    marked={marked}
    imagined={stations(stride, alternative)}
    measured={course_stations(course)}
    off={off}
  />
}

pub view CoursePlot(legs: [CourseLeg]) { <Paper walked={course_stations(legs)}/> }

// Each path has the start, and then where each of its legs ends.
view Paper(
  walked: [Station],
  marked: [Int] = [],
  imagined: [Station] = [],
  measured: [Station] = [],
  off: [Int] = [],
) {
  live frame = Frame.around(walked + imagined + measured)
  live path = walked.map(station => @frame.point(station))
  live last = walked.size - 1
  live outward = if is_clockwise(@path) { 18.0 } else { -18.0 }

  <Zoomable label="Plot of the loop" class="paper">
    <svg class="plot" viewBox="0 0 {width} {height}" role="img" aria-label="The path and its gap">
      <Grid frame={@frame}/>
      if measured.size > 1 {
        <g class="course"><Lines path={measured.map(station => @frame.point(station))}/></g>
      }
      if imagined.size > 1 {
        <g class="alternative"><Lines path={imagined.map(station => @frame.point(station))}/></g>
      }
      <Line class="gap" from={@path[@last]} to={@frame.start}/>
      for at in 0..@last {
        <g class="leg" class.marked={marked.has(at)}>
          <DrawnLeg
            number={at + 1}
            from={@path[at]}
            to={@path[at + 1]}
            outward={@outward}
            is_off={off.has(at)}
          />
        </g>
      }
      <circle class="finish" cx={@path[@last].x} cy={@path[@last].y} r="5"/>
      <path
        class="start"
        d="M0 -9 8 6H-8Z"
        transform="translate({@frame.start.x} {@frame.start.y})"
      />
      <NorthArrow/>
      <ScaleBar frame={@frame}/>
    </svg>
  </Zoomable>
}

// Says what a plot's marks mean. `marked` and `alternative` are left out if they're empty.
pub view Legend(
  marked: Str = "",
  alternative: Str = "",
  has_course: Bool = false,
  has_off: Bool = false,
) {
  <figcaption>
    <span class="key-start">"Start"</span>
    <span class="key-gap">"Gap"</span>
    if not marked.is_empty() { <span class="key-marked">{marked}</span> }
    if not alternative.is_empty() { <span class="key-alternative">{alternative}</span> }
    if has_course { <span class="key-course">"Course"</span> }
    if has_off { <span class="key-off">"Off course"</span> }
  </figcaption>
}

// Just the shape of a loop, for a list.
pub view Thumbnail(traverse: Traverse) {
  live walked = stations(traverse.stride, traverse.legs)
  live frame = Frame.around(@walked)
  live path = @walked.map(station => @frame.point(station))

  <svg class="thumbnail" viewBox="0 0 {width} {height}" aria-hidden="true">
    <Line class="gap" from={@path[traverse.legs.size]} to={@frame.start}/>
    <g class="leg"><Lines path={@path}/></g>
  </svg>
}

view DrawnLeg(number: Int, from: Point, to: Point, outward: F64, is_off: Bool) {
  live middle = beside(from, to, 0.0)
  live label = beside(from, to, outward)
  live heading = (to.y - from.y).atan2(to.x - from.x).to_degrees()

  <Line from={from} to={to}/>
  <path d="M6 0-5 5V-5Z" transform="translate({@middle.x} {@middle.y}) rotate({@heading})"/>
  <circle cx={to.x} cy={to.y} r="3"/>
  if is_off {
    <rect x={@label.x - 11.0} y={@label.y - 11.0} width="22" height="22" rx="5"/>
  }
  <text class.off={is_off} x={@label.x} y={@label.y}>"{number}"</text>
}

view Grid(frame: Frame) {
  <g class="grid-lines">
    for at, x in frame.grid_lines(frame.start.x, width) key at {
      <line x1={x} x2={x} y1="0" y2={height}/>
    }
    for at, y in frame.grid_lines(frame.start.y, height) key at {
      <line x1="0" x2={width} y1={y} y2={y}/>
    }
  </g>
}

view NorthArrow() {
  <g class="north" transform="translate({width - 22.0} 18)">
    <text>"N"</text>
    <path d="M0 10 6 36 0 30-6 36Z"/>
  </g>
}

view ScaleBar(frame: Frame) {
  live meters = frame.square_meters()
  live length = (F64(@meters) * frame.scale).round_to(1)

  <g class="scale" transform="translate(14 {height - 14.0})">
    <path d="M0 -5V0H{@length}V-5"/>
    <text x={@length + 6.0} y="-3">"{@meters.with_commas()} m"</text>
  </g>
}

view Lines(path: [Point]) {
  for at in 1..path.size { <Line from={path[at - 1]} to={path[at]}/> }
}

view Line(from: Point, to: Point, ...line) {
  <line
    x1={from.x.round_to(1)}
    y1={from.y.round_to(1)}
    x2={to.x.round_to(1)}
    y2={to.y.round_to(1)}
    ...
  />
}
