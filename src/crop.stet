// Chooses the part of a photo that a print shows. The arithmetic is exact, so a face that just
// touches the edge of the safe box is never misjudged.
import ./measure { Margin, PrintSize }
import ./paper { Paper }
import ./photo { Photo }

// An enlargement: `pixels` of the photo cover `length` on paper, counted in a Measure's last place.
pub data Scale { pixels: photo.Offset, length: Units }
type Units = Int where 1 <= it <= 1_000_000_000

// `left` and `top` count fractions of a pixel, `scale.length` to the pixel. A crop has one scale
// for both directions, and takes its width and height from the print's, so it can't stretch.
pub data Crop { left: Int, top: Int, scale: Scale }

// The spec's rule, for any crop at all: it lies in the photo, and every face is at least `inset`
// from each edge of the print. The four numbers are a Crop's, without their limits.
pub spec fn is_safe(
  photo: Photo,
  size: PrintSize,
  inset: Margin,
  left: Int,
  top: Int,
  pixels: Int,
  length: Int,
) -> Bool {
  right = left + pixels * size.width.units
  bottom = top + pixels * size.height.units
  border = pixels * inset.units
  pixels > 0
    and length > 0
    and 0 <= left
    and right <= photo.width * length
    and 0 <= top
    and bottom <= photo.height * length
    and every face in photo.faces {
      left + border <= face.x * length
        and (face.x + face.width) * length <= right - border
        and top + border <= face.y * length
        and (face.y + face.height) * length <= bottom - border
    }
}

pub spec fn Crop.is_safe_for(self, photo: Photo, size: PrintSize, inset: Margin) -> Bool {
  is_safe(photo, size, inset, @left, @top, @scale.pixels, @scale.length)
}

pub spec fn has_no_safe_crop(photo: Photo, size: PrintSize, inset: Margin) -> Bool {
  every left: Int, top: Int, pixels: Int, length: Int {
    not is_safe(photo, size, inset, left, top, pixels, length)
  }
}

// Some crop is safe, but none that is, at any position or zoom, reaches the lowest resolution.
pub spec fn has_only_blurred_crops(photo: Photo, size: PrintSize, paper: Paper) -> Bool {
  not has_no_safe_crop(photo, size, paper.safe_inset)
    and every left: Int, top: Int, pixels: Int, length: Int {
      if is_safe(photo, size, paper.safe_inset, left, top, pixels, length) {
        not paper.is_sharp_at(pixels, length)
      }
    }
}

// No safe crop, at any position, covers more pixels with the same length of paper.
pub spec fn Crop.is_largest_for(self, photo: Photo, size: PrintSize, inset: Margin) -> Bool {
  every left: Int, top: Int, pixels: Int, length: Int {
    if is_safe(photo, size, inset, left, top, pixels, length) {
      pixels * @scale.length <= @scale.pixels * length
    }
  }
}

// Returns the safe crop that shows the most of the photo, or none if no crop is safe.
pub fn choose(photo: Photo, size: PrintSize, inset: Margin) -> Crop? {
  claim if result is some(crop) { crop.is_safe_for(photo, size, inset) }
  claim if result is some(crop) { crop.is_largest_for(photo, size, inset) }
  claim if result is none { has_no_safe_crop(photo, size, inset) }

  full = full_scale(photo, size)
  (across, down) = axes(photo, size, inset) else return Crop {
    left: (photo.width * full.length - full.pixels * size.width.units) / 2,
    top: (photo.height * full.length - full.pixels * size.height.units) / 2,
    scale: full,
  }

  // Zooming in further than this only makes the faces larger, so no other scale is worth trying.
  scale = tighter(across.widest_scale(), down.widest_scale())
  prove every left: Int, top: Int, pixels: Int, length: Int {
    if is_safe(photo, size, inset, left, top, pixels, length) {
      pixels * scale.length <= scale.pixels * length
        and across.has_room(scale)
        and down.has_room(scale)
    }
  } by {
    if is_safe(photo, size, inset, left, top, pixels, length) {
      // A crop that's safe is safe in each direction by itself.
      prove across.allows(left, pixels, length) and down.allows(top, pixels, length)

      // No safe crop is wider than ours.
      prove pixels * scale.length <= scale.pixels * length

      // So the faces fit from side to side at our scale too.
      zooming_out_keeps_room(across, left, pixels, length, scale)

      // The same holds from top to bottom.
      zooming_out_keeps_room(down, top, pixels, length, scale)
    }
  }

  left = try across.place(scale)
  top = try down.place(scale)
  prove every face in photo.faces {
    across.first * scale.length <= face.x * scale.length
      and (face.x + face.width) * scale.length <= across.last * scale.length
      and down.first * scale.length <= face.y * scale.length
      and (face.y + face.height) * scale.length <= down.last * scale.length
  }

  Crop { left, top, scale }
}

// The problem in one direction. All of the faces lie from pixel `first` to pixel `last`.
data Axis { photo: photo.Extent, first: Int, last: Int, print: Units, inset: Int }
  where 0 <= first < last <= photo, 0 <= inset <= 1_000_000_000

// Returns the horizontal and the vertical problem, or none if the photo has no faces.
fn axes(photo: Photo, size: PrintSize, inset: Margin) -> (Axis, Axis)? {
  leftmost = try photo.faces.min_by(face => face.x)
  rightmost = try photo.faces.max_by(face => face.x + face.width)
  highest = try photo.faces.min_by(face => face.y)
  lowest = try photo.faces.max_by(face => face.y + face.height)
  across = Axis {
    photo: photo.width,
    first: leftmost.x,
    last: rightmost.x + rightmost.width,
    print: size.width.units,
    inset: inset.units,
  }

  down = Axis {
    photo: photo.height,
    first: highest.y,
    last: lowest.y + lowest.height,
    print: size.height.units,
    inset: inset.units,
  }

  (across, down)
}

spec fn Axis.allows(self, start: Int, pixels: Int, length: Int) -> Bool {
  end = start + pixels * @print
  pixels > 0
    and length > 0
    and 0 <= start
    and end <= @photo * length
    and start + pixels * @inset <= @first * length
    and @last * length <= end - pixels * @inset
}

// At this scale the crop fits in the photo, and the pixels outside the faces cover the inset.
spec fn Axis.covers(self, pixels: Int, length: Int) -> Bool {
  pixels * @print <= @photo * length
    and pixels * @inset <= @first * length
    and pixels * @inset <= (@photo - @last) * length
}

// At this scale the safe box is as large as the faces.
spec fn Axis.has_room(self, scale: Scale) -> Bool {
  (@last - @first) * scale.length <= scale.pixels * (@print - 2 * @inset)
}

// The pixels between a face and the photo's edge have to cover the inset, so a face near that edge
// forces the crop to zoom in.
fn Axis.widest_scale(self) -> Scale {
  claim every pixels: Int, length: Int {
    if pixels >= 0 and length > 0 {
      @covers(pixels, length) == (pixels * result.length <= result.pixels * length)
    }
  }

  whole = Scale { pixels: @photo, length: @print }
  if @inset == 0 { return whole }
  tighter(whole, Scale { pixels: min(@first, @photo - @last), length: @inset })
}

// Returns where the crop starts. It's in the middle of the range that's safe, which is the photo's
// center unless a face is in the way.
fn Axis.place(self, scale: Scale) -> Int? {
  proved require @covers(scale.pixels, scale.length)
  claim (result is not none) == @has_room(scale)
  claim if result is some(start) { @allows(start, scale.pixels, scale.length) }

  span = scale.pixels * @print
  border = scale.pixels * @inset
  earliest = max(0, @last * scale.length + border - span)
  latest = min(@photo * scale.length - span, @first * scale.length - border)
  if earliest > latest { none } else { (earliest + latest) / 2 }
}

proof fn zooming_out_keeps_room(axis: Axis, start: Int, pixels: Int, length: Int, wider: Scale) {
  require axis.allows(start, pixels, length), pixels * wider.length <= wider.pixels * length
  claim axis.has_room(wider)
}

// The scale of the largest crop that has the print's shape, whatever it does to the faces.
fn full_scale(photo: Photo, size: PrintSize) -> Scale {
  tighter(
    Scale { pixels: photo.width, length: size.width.units },
    Scale { pixels: photo.height, length: size.height.units },
  )
}

fn tighter(a: Scale, b: Scale) -> Scale {
  if b.shows_less_than(a) { b } else { a }
}

fn Scale.shows_less_than(self, other: Scale) -> Bool {
  @pixels * other.length < other.pixels * @length
}

// The crop is both narrower and shorter than the photo.
pub spec fn Crop.trims_both_ways(self, photo: Photo, size: PrintSize) -> Bool {
  @scale.pixels * size.width.units < photo.width * @scale.length
    and @scale.pixels * size.height.units < photo.height * @scale.length
}

// Whether the crop trims more than the print's shape alone would.
pub fn Crop.is_zoomed(self, photo: Photo, size: PrintSize) -> Bool {
  claim result == @trims_both_ways(photo, size)

  @scale.shows_less_than(full_scale(photo, size))
}

// Whether the print reaches the lowest resolution. That's the crop's width in pixels over the
// print's in inches, which is just the scale.
pub fn Crop.is_sharp_on(self, paper: Paper) -> Bool {
  claim result == paper.is_sharp_at(@scale.pixels, @scale.length)

  not @scale.shows_less_than(Scale { pixels: paper.min_resolution, length: paper.unit.inch.units })
}

// A crop as it's reported, to the nearest thousandth of a pixel.
pub data Window { x: Pixels, y: Pixels, width: Pixels, height: Pixels }
pub type Pixels = Decimal(3)

// Each number is within half a thousandth of a pixel of the crop's.
pub spec fn Window.rounds(self, crop: Crop, size: PrintSize) -> Bool {
  Scale { pixels, length } = crop.scale
  is_rounded_half_even(@x, crop.left, length)
    and is_rounded_half_even(@y, crop.top, length)
    and is_rounded_half_even(@width, pixels * size.width.units, length)
    and is_rounded_half_even(@height, pixels * size.height.units, length)
}

// A tie goes to the even side.
spec fn is_rounded_half_even(rounded: Pixels, fractions: Int, length: Int) -> Bool {
  error = 2 * (rounded.units * length - 1000 * fractions)
  -length < error < length or ((error == length or error == -length) and rounded.units % 2 == 0)
}

// The window lies in the photo, and has all of every face in it.
pub spec fn Window.frames(self, photo: Photo) -> Bool {
  (right, bottom) = (@x.units + @width.units, @y.units + @height.units)
  0 <= @x.units
    and right <= photo.width * 1000
    and 0 <= @y.units
    and bottom <= photo.height * 1000
    and every face in photo.faces {
      @x.units <= face.x * 1000
        and (face.x + face.width) * 1000 <= right
        and @y.units <= face.y * 1000
        and (face.y + face.height) * 1000 <= bottom
    }
}

pub fn Crop.window(self, size: PrintSize) -> Window {
  claim result.rounds(self, size)

  // Rounding never pushes a safe crop off its photo, or into a face.
  claim every photo: Photo, inset: Margin {
    if @is_safe_for(photo, size, inset) { result.frames(photo) }
  } by {
    rounding_keeps_faces(self, result, photo, size, inset)
  }

  Window {
    x: @scale.to_pixels(@left),
    y: @scale.to_pixels(@top),
    width: @scale.to_pixels(@scale.pixels * size.width.units),
    height: @scale.to_pixels(@scale.pixels * size.height.units),
  }
}

fn Scale.to_pixels(self, fractions: Int) -> Pixels {
  claim is_rounded_half_even(result, fractions, @length)

  Pixels.from_ratio(fractions, @length, :half_even) else panic("a crop is no larger than its photo")
}

// No edge is rounded past a whole pixel. A far edge is a sum of two rounded numbers, and if both
// are ties that add up to a whole pixel, one goes up and the other down.
pub proof fn rounding_keeps_faces(
  crop: Crop,
  window: Window,
  photo: Photo,
  size: PrintSize,
  inset: Margin,
) {
  require window.rounds(crop, size)
  claim if crop.is_safe_for(photo, size, inset) { window.frames(photo) }
}
