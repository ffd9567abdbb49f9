// Makes a poster into a file.
import browser
import markup
import ./poster { Poster, Words }
import ./scene { Layer }

pub fn svg(sheet: Poster) -> Text {
  (paths, texts) =
    (sheet.layers.map(layer => svg_path(layer)), sheet.words.map(words => svg_text(words)))
  paper = sheet.paper
  picture: Html = """
    <svg xmlns="http://www.w3.org/2000/svg" width="{paper.width}" height="{paper.height}"
      viewBox="{paper.left()} {paper.top} {paper.width} {paper.height}"
      font-family="{poster.typeface}" text-anchor="middle" stroke-linecap="round"
      stroke-linejoin="round">{paths}{texts}</svg>
    """
  picture.xml()
}

fn svg_path(layer: Layer) -> Html {
  ink = layer.ink
  """
    <path class="ink-{ink.name}" d="{layer.path}" fill="{ink.fill}" stroke="{ink.stroke}"
      stroke-width="{(ink.width * layer.weight).to_fixed(1)}" opacity="{ink.opacity.to_fixed(2)}"/>
    """
}

fn svg_text(words: Words) -> Html {
  style = words.lettering
  """
    <text x="{words.x}" y="{words.y}" font-size="{words.size}" font-style="{style.slant}"
      letter-spacing="{style.spacing}" fill="{style.color}" stroke="{style.halo}" stroke-width="3"
      paint-order="stroke">{words.text}</text>
    """
}

// That's about 250 dots an inch on A3 paper.
const png_scale = 3

pub fn png(sheet: Poster) -> Blob? {
  // A picture is only given once all of the poster's words have been painted on it.
  claim if succeeds and result is not none {
    every wanted in sheet.words { paint_text(words: wanted) returned _ }
  }

  paper = sheet.paper
  canvas = OffscreenCanvas(paper.width * png_scale, paper.height * png_scale)
  pen = try canvas.get_context("2d")
  pen.scale(png_scale, png_scale)
  pen.translate(-paper.left(), -paper.top)
  pen.line_cap = :round
  pen.line_join = :round
  pen.text_align = :center
  for layer in sheet.layers { paint_path(pen, layer) }
  for words in sheet.words { paint_text(pen, words) }
  await canvas.convert_to_blob()
}

fn paint_path(pen: OffscreenCanvasRenderingContext2D, layer: Layer) {
  (ink, path) = (layer.ink, Path2D(layer.path))
  pen.global_alpha = ink.opacity
  pen.fill_style = ink.fill
  pen.stroke_style = ink.stroke
  pen.line_width = ink.width * layer.weight
  if ink.fill != "none" { pen.fill(path) }
  if ink.stroke != "none" { pen.stroke(path) }
}

fn paint_text(pen: OffscreenCanvasRenderingContext2D, words: Words) {
  style = words.lettering
  pen.global_alpha = 1
  pen.font = "{style.slant} {words.size}px {poster.typeface}"
  pen.letter_spacing = style.spacing
  pen.fill_style = style.color
  pen.stroke_style = style.halo
  pen.line_width = 3
  if style.halo != "none" { pen.stroke_text(words.text, words.x, words.y) }
  pen.fill_text(words.text, words.x, words.y)
}

// How wide some upright words are in this browser's fonts, as a multiple of their size. It uses a
// plain canvas, so that a browser which can't make the PNG can still title an SVG.
pub fn ems_of(text: Str) -> F64? {
  pen = try document.create_element("canvas").get_context("2d")
  pen.font = "100px {poster.typeface}"
  pen.measure_text(text).width / 100.0
}
