# Reviews

## 2027-01-09, of 7962227

Two small bugs. Neither gives a wrong count, route or coast.

### Bugs

**1. Two lookouts whose cards show the same coordinates share one poster title.**

- Input: open this link, and choose Keep.

      /?planet=2&lookout=-0.5274356949637165_-0.8488783005123139_-0.03488866001248847&name=Edge&dial=10&projection=mercator

  Open `/?planet=2&at=2.0S121.9W`, keep that too, and rename it "Shore". Lookouts has two rows: Edge
  with 133,886 hawks, and Shore with 0. Title Edge's poster "First", and close it. Open Shore's
  poster, title it "Second", and close it. Open Edge's again.
- Right: Shore's poster starts as "Shore", and Edge's is still "First". README.md says that each
  lookout keeps its title until a reload, and that two lookouts aren't at one place just because
  their cards round to the same coordinates.
- Seen: Shore's poster starts as "First". Edge's ends up as "Second", and "First" is lost.

**2. A lookout that's removed in one tab loses its name on another tab's card.**

- Input: open `/?planet=2&at=30N122W`, keep it, and rename it "Ridge". In a second tab, open
  `/?planet=2` and choose Ridge under Lookouts. Choose Remove in the first tab, and then Keep in the
  second.
- Right: both cards still say "Ridge", and it's kept as "Ridge" again. README.md says that a removed
  lookout's name stays on its card until she posts again, so that Keep undoes a slip.
- Seen: the second tab's card turns into "Your lookout", and Keep saves it as "30.0°N 122.0°W". The
  first tab's card then says that too, so her name is gone from both.

### For the owner to decide

- **Coordinates typed from a poster can give another count, with no warning.** Edge's poster, above,
  says 2.0°S 121.9°W and 133,886 hawks, but `/?planet=2&at=2.0S121.9W` opens "Your lookout" with 0.
  It does so even where Edge is kept, though the short links' ticket says to open the kept one.
  README.md gives that exception. With the dial at 10, about 1 in 135 places that see any hawks get
  another count this way. About 1 in 55 of them get a long link from Copy link.
- **Two tabs that save at the same instant lose a lookout, and neither says so.** README.md names
  this gap. Scripted presses of Keep lost one in 5 tries of 5. A person could hardly do it.
- **A saved list that can't be read looks like an empty one.** With its last three characters cut
  off by hand, Lookouts just explained how to begin. I found no way for the page to write such a list.
- **A short link that loses its end can open without a notice.** Eskava Strait with `&dial=15` counts
  133,886, and cut to `&dial=1` it counts 19,332. That follows from the ticket's format.
- **A plain link whose planet can't be read opens planet 2 without a notice,** as `/?planet=7.` does.
- **A kept lookout that she hasn't renamed gets a link that's hard to read or type,** such as
  `/?planet=2&at=2.2S79.7W&name=2.2%C2%B0S%2079.7%C2%B0W`. That's as the ticket has it.
- **A route's water can be out by more than the 120 km that README.md gave.** On planet 11129 the
  Whistling eagles' card says 677 km, and sounding every 4 km gives 827. The worst was 155 km, and
  about one planet in 1,000 is over 125. README.md now gives the larger figure.

### What I tried, and found sound

- The built site in Chromium: odd, damaged and cut links; the poles and the date line; Back and New
  planet; full storage; double clicks; sorting; five window sizes; and posters in every projection,
  with markup, Hebrew, control characters and 40 wide letters for titles.
- Twelve lookouts and a thirteenth on three planets, posted by dragging and clicking. At three
  settings of the dial, each row and the census agreed with the flocks on the cards.
- The page's own modules, called from a scratch program that was built natively. Planets 0 to 19,999
  each had 24 flocks, five to seven crossings with dry shores and short links that lead back to
  them, and no panic. On 400 planets, the filled areas stayed the same in 40,000 views centered on
  poles, edges and shores. Every coordinate that a short link can give was read back as written.

I didn't try other browsers, a real phone or a screen reader.

## 2027-01-09, a second review, of 4d67913

This looked where the first didn't, and found three more bugs. None gives a wrong count of hawks
passing, a wrong route or a wrong coast. The code hasn't changed since the first review.

### Bugs

**1. In a small window that's wider than it's tall, there's no map at all.**

- Input: open `/?planet=2` in a window of 412 by 380, which is about half of a phone's split screen.
  Or use 480 by 270, which is a screen of 1920 by 1080 zoomed to 400%.
- Right: a map that she can drag and click, however small, or one that she can scroll to. All that
  SPEC.md asks for starts from the map, and a window of 412 by 420 has one.
- Seen: the notebook, and a strip of buttons beside it. The map is 0 pixels high, so no scrolling
  reaches it, while the card says to drag it and Hint says to look at its center. With a touch screen,
  that happened in every such window that I tried from 360 to 430 wide, and at 480 by 340.

**2. Choosing a long land can leave it drawn at three times its area.**

- Input: open `/?planet=1269`, turn to Lands, and choose Dunvan.
- Right: a figure near ×1.0. The words above the list say "Choose one to roll it to the center, where
  it's drawn near its true size."
- Seen: the map centers on 35.7°N 62.4°E, near one end of Dunvan, whose other end runs off the top
  of the map. Its row says ×3.2, which is the most swollen of the planet's ten lands. Planet 1051's
  Torica goes only from ×2.5 to ×2.3. Seven of the first 3,000 planets have a land that stays over
  ×1.5 in Mercator.

**3. A place on the date line, or a pole, can be kept twice.**

- Input: open `/?planet=2&at=70N180E`, and choose Keep. Do the same with `/?planet=2&at=70N180W`.
- Right: one row, with 20,226 hawks only here. 180°E and 180°W are one meridian, so these are exactly
  the same point, and README.md says that no planet has one place twice.
- Seen: two rows, each with 20,226 hawks and 0 only here. `at=90N0E` and `at=90N90E` likewise keep
  the north pole twice. I reached this only through links.

### For the owner to decide

- **Enter straight after Hint misses the crossing.** Hint puts the focus on the map, but for about
  0.7 seconds Enter posts wherever the glide has got to. On planet 2, the first Hint and Enter half a
  second later gave "Your lookout" at 13.7°N 67.2°W, with 0 hawks. A second Enter finds the crossing.
- **On a phone, "You found Eskava Strait." hides Keep and Copy link** for five seconds, and takes a
  tap that's meant for them. That's `/?planet=2&at=23.0N117.7W` in a window of 390 by 800.
- **A tap's reach is well under a fingertip.** README.md's 12 units are 10 pixels at 390 by 800,
  7 at 360 by 640, and 4 at 568 by 320.
- **In high contrast (forced colors), the map's key is wrong.** It shows a winter home as an open
  dot, like a summer one, and has no sign for a kept lookout or a route. The map keeps its colors.

### What I tried, and found sound

- Planets 20,000 to 99,999, which are the rest of those that New planet can give, through the page's
  own modules built natively. Each had 24 flocks, five to seven crossings with dry shores and short
  links, and no panic.
- On 3,000 planets, each flock's homes were on the lands that its card names, and no large land
  lacked a name. On 600, Equal Earth gave every land ×1.0 in 60,000 views, and Straighten it out left
  each route in one piece in Mercator, with the dial at 1, 10 and 20.
- In Chromium, 960 flocks' cards agreed with a separate search for the cheapest route, on eight
  planets up to number 4,294,967,295 and at five settings of the dial. That search used the page's own
  waypoints and soundings.
- Twenty odd names, with NUL, broken UTF-8, `%`, `+`, `../` and Arabic among them, each went through
  Keep, a reload, Copy link and a saved SVG.
- Storage that's blocked, which the page says; closing the dialog while a PNG is made; Back with the
  dialog open, or after another tab has kept a lookout; the keyboard's focus as cards change; a drag
  that ends off the map or with two buttons down; double taps on a processor slowed six times; dark
  mode; and memory over 60 new planets.

I didn't try other browsers, a real phone or a screen reader. Windows and touch were emulated.
