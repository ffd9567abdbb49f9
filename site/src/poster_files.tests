import gzip
import test_tabs { BrowserTab, becomes_true, css }
import vectors
import ./helpers { find_by_hint, open_map, strokes_in }
import ./globe/planet
import ./poster { Design }
import ./projection { Position, Projection }
import ./readback { distance_to, is_painted }
import ./saved_svg { open_poster }

with test_tabs

// Red, green and blue, from 0 to 255.
type Color = vectors.Vec3<F64>

fn color_of(hex: Str) -> Color {
  parts = [1, 3, 5].map(at => hex[at..at + 2].parse_digits(16) else panic("that isn't a color"))
  vectors.vec3(F64(parts[0]), F64(parts[1]), F64(parts[2]))
}

// A decoded PNG. Each row is a byte that names its filter, and then four bytes for each pixel.
data Bitmap { bytes: List<u8>, row_size: Int, lookout: Position }

fn Bitmap.new(png: [u8], lookout: Position) -> Bitmap {
  expect png[24] == 8 and png[25] == 6 and png[28] == 0
  var packed = List<u8>(), at = 8
  while png.be32(at) is some(size) {
    if png[at + 4..at + 8] == "IDAT".bytes { packed.extend(png[at + 8..at + 8 + Int(size)]) }
    at += Int(size) + 12
  }

  row_size = 1 + 4 * Int(png.be32(16) else 0)
  var bytes = gzip.decompress(packed, max_output: 60_000_000, format: :zlib)
  for start in 0..bytes.size by row_size {
    filter = bytes[start]
    for i in start + 1..start + row_size {
      left = if i > start + 4 { bytes[i - 4] } else { 0 }
      above = if start > 0 { bytes[i - row_size] } else { 0 }
      corner = if start > 0 and i > start + 4 { bytes[i - row_size - 4] } else { 0 }
      bytes[i] = bytes[i] +% predict(filter, left, above, corner)
    }
  }

  Bitmap { bytes, row_size, lookout }
}

// PNG's five filters.
fn predict(filter: u8, left: u8, above: u8, corner: u8) -> u8 {
  match filter {
    0 => 0
    1 => left
    2 => above
    3 => u8((Int(left) + above) / 2)
    else => {
      guess = Int(left) + above - corner
      (a, b, c) = ((guess - left).abs(), (guess - above).abs(), (guess - corner).abs())
      if a <= b and a <= c { left } else if b <= c { above } else { corner }
    }
  }
}

// The lookout is measured from the sheet's top left corner, and a unit is 3 pixels.
fn Bitmap.color_at(self, position: Position) -> Color {
  (x, y) = (((position.x + @lookout.x) * 3.0).floor(), ((position.y + @lookout.y) * 3.0).floor())
  at = y.to_int_clamped() * @row_size + 1 + 4 * x.to_int_clamped()
  vectors.vec3(F64(@bytes[at]), F64(@bytes[at + 1]), F64(@bytes[at + 2]))
}

// Words have their color on both sides of their middle, about as far out as their letters reach.
fn expect_words(picture: Bitmap, words: Words) {
  color = color_of(words.lettering.color)
  width_in_pixels = words.size * words.text.char_count() * 3
  for side in [-1, 1] {
    expect any column in width_in_pixels * 15 / 100..width_in_pixels * 45 / 100 {
      any row in 0..words.size * 2 {
        pixel = vectors.vec2(F64(words.x * 3 + side * column), F64(words.y * 3 - row))
        (picture.color_at(pixel / 3.0) - color).length() < 3.0
      }
    }
  }
}

// The color that the layers give a position, or none if it's so near an edge that it's a blend.
fn color_under(layers: [(Layer, List<List<Position>>)], position: Position) -> Color? {
  var color: Color? = color_of("#12262d")
  for (layer, strokes) in layers {
    (ink, away) = (layer.ink, distance_to(strokes, position))
    reach = ink.width * layer.weight / 2.0
    is_filled = ink.fill != "none"
    is_covered = if is_filled { is_painted(strokes, position) } else { away < reach }
    paint = color_of(if is_filled { ink.fill } else { ink.stroke })
    if away.is_near(reach, 0.5) {
      color = none
    } else if is_covered and ink.opacity == 1.0 {
      color = paint
    } else if is_covered {
      color = color.map(under => under.mix(paint, ink.opacity))
    }
  }

  color
}

fn expect_map(picture: Bitmap, sheet: Poster) {
  // The first two layers are the backdrop and the last is the crosshair.
  layers = sheet.layers[2..sheet.layers.size - 1].map(layer => (layer, strokes_in(layer.path)))
  grid = List.filled_by(225, i => vectors.vec2(F64(i % 15 - 7), F64(i / 15 - 7)) * 61.0)
  marks = layers.filter_map(((layer, strokes)) => {
    if layer.ink is :stream | :home_ring { try (try strokes.first()).last() } else { none }
  })

  var compared = 0
  for position in grid + marks + [vectors.vec2(3.0, 3.0)] {
    is_lettered = sheet.words.any(words => {
      words.lettering == :place
        and (position - vectors.vec2(F64(words.x), F64(words.y))).length() < 50.0
    })

    if is_lettered or 14.0 < position.length() < 36.0 { continue }
    expected = color_under(layers, position) else continue
    expect (picture.color_at(position) - expected).length() < 4.0
    compared += 1
  }

  expect compared > 150
}

test "the PNG has the poster's map in its colors, and all of its words" {
  set_time_limit(180s)
  tab = open_map("/?planet=2")
  find_by_hint(tab, 1)
  tab.click("Make a poster")
  (projection, width, height, lookout) = each(
    (Projection.azimuthal, 3000, 4242, vectors.vec2(500.0, 650.0)),
    (Projection.plate_carree, 4242, 3000, vectors.vec2(707.0, 467.0)),
  )
  tab.type("Drawn as", projection.name)
  tab.click("Save as PNG")
  expect becomes_true(30s, () => not tab.downloads().is_empty())
  file = tab.downloads()[0].body
  expect file.be32(16) == u32(width) and file.be32(20) == u32(height)
  picture = Bitmap(file, lookout)

  world = planet.invent(2)
  place = world.crossings[0].shore
  design = Design { title: "Eskava Strait", place, projection, water_cost: 10 }
  sheet = design.lay_out(world, world.flights(10))
  expect ["Eskava Strait", "133,886 hawks"].all(
    text => sheet.words.any(words => words.text == text)
  )
  for words in sheet.words { expect_words(picture, words) }
  expect_map(picture, sheet)
}

test "the PNG is a picture of 3000 by 4242" {
  set_time_limit(120s)
  tab = open_map()
  open_poster(tab)
  tab.type("Title", "Ann & me")
  tab.click("Save as PNG")
  expect becomes_true(30s, () => not tab.downloads().is_empty())
  png = tab.downloads()[0]
  expect png.name == "Ann & me.png" and png.body.size > 300_000
  expect png.body.be32(16) == 3000 and png.body.be32(20) == 4242
}

fn saved_png(tab: BrowserTab) -> List<u8> {
  before = tab.downloads().size
  tab.click("Save as PNG")
  expect becomes_true(30s, () => tab.downloads().size > before)
  tab.downloads()[before].body
}

test "two titles that look the same in the preview give the same PNG" {
  set_time_limit(120s)
  tab = open_map()
  open_poster(tab)
  tab.type("Title", "Ann and me")
  (shown, plain) = (tab.texts(css(".preview text")), saved_png(tab))
  tab.type("Title", "Ann      and  me")
  is_same_picture = saved_png(tab) == plain
  expect tab.texts(css(".preview text")) == shown and is_same_picture
}
