// What the posters' tests share: making a poster, and taking apart the SVG that's saved.
import test_tabs { BrowserTab, wait }
import vectors
import ./helpers { find_by_hint, number_in, strokes_in }
import ./projection { Position }

pub fn open_poster(tab: BrowserTab) {
  find_by_hint(tab, 1)

  // The poster is centered on the lookout, wherever the map has been rolled to since.
  for key in ["up", "left", "left"] { tab.press(key) }
  tab.click("Make a poster")
}

pub fn saved_svg(tab: BrowserTab) -> Text {
  tab.click("Save as SVG")
  wait(1s)
  tab.downloads().last()?.text() else panic("nothing was saved")
}

// The attributes and the text are as they're written, with any escapes.
pub data Element { attributes: Map<Text, Text>, text: Text }

pub fn Element.attribute(self, name: Str) -> Text {
  @attributes.get(name) else panic("there's no such attribute")
}

pub fn elements_in(svg: Str, tag: Str) -> List<Element> {
  svg.split_text("<{tag} ").list()[1..].map(rest => {
    (inside, some(after)) = rest.cut('>') else panic("the tag has no end")

    // Names and values take turns between the quotes, and what follows the last is neither.
    pairs = inside.split('"').list().chunks(2).filter(pair => pair.size == 2)
    attributes = Map.of(pairs, pair => (pair[0].trim().replace("=", ""), Text(pair[1])))
    Element { attributes, text: after.cut('<').0 }
  })
}

// The data of every path in one ink.
pub fn paths_on(svg: Str, ink: Str) -> List<Text> {
  inked = elements_in(svg, "path").filter(path => path.attribute("class") == "ink-{ink}")
  inked.map(path => path.attribute("d"))
}

pub fn strokes_on(svg: Str, ink: Str) -> List<List<Position>> {
  paths_on(svg, ink).flat_map(path => strokes_in(path))
}

// Where some words are written.
pub fn position_on(svg: Str, text: Str) -> Position? {
  words = try elements_in(svg, "text").first_where(element => element.text == text)
  vectors.vec2(number_in(words.attribute("x")), number_in(words.attribute("y")))
}
