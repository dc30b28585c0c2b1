// Which part of the diagram shows on the canvas, and how large.
import extra/zoomable/zoom { Zoom }
import ./layout { Frame, Point }

// A diagram that's taller than this is too small to read when all of it shows.
const legible_height = 850.0

// This draws a card's name 12 pixels high.
const legible_scale = 12.0 / 14.0

// A portion's + reaches this far beyond its card.
const port_reach = 20.0

// Its fold button reaches this far on the other side.
const fold_reach = 14.0

// In pixels: the room that's left round a card, and the corner that the zoom buttons cover.
const clearance = 8.0
const buttons_width = 52.0
const buttons_height = 120.0

// The diagram's frame, and the size of the canvas in pixels. At a Zoom of 1 the frame just fits.
pub data Viewport { frame: Frame, width: F64, height: F64 }

// A Zoom in the diagram's own terms: the point in the middle, and the pixels to each unit.
data Sight { middle: Point, scale: F64 }

fn Viewport.is_tall(self) -> Bool { @frame.height > legible_height }

fn Viewport.fit(self) -> F64 { min(@width / @frame.width, @height / @frame.height) }

// The least Zoom at which a tall diagram can be read.
pub fn Viewport.legible_zoom(self) -> F64 {
  if @is_tall() { max(1.0, legible_scale / @fit()) } else { 1.0 }
}

// A short diagram opens whole, and a tall one on this card.
pub fn Viewport.opening_on(self, card: Frame) -> Zoom {
  middle = Point { x: @frame.middle().x, y: card.middle().y }
  @showing(card, @zoom_of(Sight { middle, scale: @legible_zoom() * @fit() }))
}

// A tall diagram keeps its place and its size when it grows or shrinks, or the canvas does.
pub fn Viewport.continuing(self, earlier: Viewport, zoom: Zoom) -> Zoom {
  if not @is_tall() {
    return if earlier.is_tall() { Zoom.new() } else { zoom }
  }

  var sight = earlier.sight_of(zoom)
  if @frame.height != earlier.frame.height { sight.scale = max(sight.scale, legible_scale) }
  @zoom_of(sight)
}

// Moves only as far as it takes to show all of a card, and zooms out only if that can't fit.
pub fn Viewport.showing(self, card: Frame, zoom: Zoom) -> Zoom {
  (x, width) = (card.x - fold_reach, fold_reach + card.width + port_reach)
  var sight = @sight_of(zoom)
  largest =
    min((@width - buttons_width - clearance) / width, (@height - 2.0 * clearance) / card.height)
  sight.scale = max(min(sight.scale, largest), @fit())

  (across, down) = (@width / 2.0, @height / 2.0)
  sight.middle.x = min(
    max(sight.middle.x, x + width - (across - clearance) / sight.scale),
    x + (across - buttons_width) / sight.scale,
  )

  // The diagram's left edge can hold a card in line with the buttons, and it then goes above them.
  left = across + (x - @sight_of(@zoom_of(sight)).middle.x) * sight.scale
  below = if left < buttons_width - 1.0 { buttons_height } else { clearance }
  sight.middle.y = min(
    max(sight.middle.y, card.y + card.height - (down - below) / sight.scale),
    card.y + (down - clearance) / sight.scale,
  )

  @zoom_of(sight)
}

fn Viewport.sight_of(self, zoom: Zoom) -> Sight {
  middle = Point {
    x: @frame.middle().x + (zoom.x - 0.5) * @width / @fit(),
    y: @frame.middle().y + (zoom.y - 0.5) * @height / @fit(),
  }

  Sight { middle, scale: zoom.scale * @fit() }
}

// The picture has to go on covering the canvas, so its edges stop it.
fn Viewport.zoom_of(self, sight: Sight) -> Zoom {
  scale = max(1.0, sight.scale / @fit())
  x = 0.5 + (sight.middle.x - @frame.middle().x) * @fit() / @width
  y = 0.5 + (sight.middle.y - @frame.middle().y) * @fit() / @height
  edge = 0.5 / scale
  Zoom.new(scale: scale, x: x.clamp(edge, 1.0 - edge), y: y.clamp(edge, 1.0 - edge))
}
