// What the wide shot takes in. It's centered on the light, and doesn't zoom as the walk goes on.
import ./geometry { Point }

// How far the shot reaches from the light, each way. The tall frame takes in the namesakes that are
// three floors up or down, and the flat one those that are further off to the sides.
pub table Frame | reach: Point {
  tall          | Point { x: 360, y: 410 }
  flat          | Point { x: 590, y: 305 }
}

// The stage, in pixels. Its room is the height that's left for the frame, with the controls above
// it and the subtitles below.
pub data Stage { width: Int, above: Int, room: Int, below: Int } where width > 0 and room > 0

// On a large screen the flat frame would hardly differ from the close view. But on a short stage,
// the tall one would make the windows too small to tap.
pub fn Stage.frame(self) -> Frame {
  if @room < 300 and 2 * @width > 3 * @room { :flat } else { :tall }
}

// How far the wall shows from the light, since it goes on past the frame to the stage's edges.
pub fn Stage.reach(self) -> Point {
  Point { x: @half_on_wall(@width), y: @half_on_wall(@room + 2 * max(@above, @below)) }
}

// Half of the length of wall that these pixels show, when the frame just fits its room.
fn Stage.half_on_wall(self, pixels: Int) -> Int {
  framed = @frame().reach
  max((pixels * framed.x).ceil_div(@width), (pixels * framed.y).ceil_div(@room))
}
