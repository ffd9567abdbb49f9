# Reviews

## 2027-01-09, of 7962227

Two small bugs. Neither gives a wrong count, route or coast.

### Bugs

**1. Two lookouts whose cards show the same coordinates share one poster title.**

- Input: open this link, and choose Keep.

      /?planet=2&lookout=-0.5274356949637165_-0.8488783005123139_-0.03488866001248847&name=Edge&dial=10&projection=mercator

  Open `/?planet=2&at=2.0S121.9W`, keep that too, and rename it "Shore". Lookouts has two rows: Edge
  with 133,886 hawks, and Shore with 0. Title Edge's poster "First", and close it. Open Shore's
  poster, title it "Second", and close it. Open Edge's again.
- Right: Shore's poster starts as "Shore", and Edge's is still "First". README.md says that each
  lookout keeps its title until a reload, and that two lookouts aren't at one place just because
  their cards round to the same coordinates.
- Seen: Shore's poster starts as "First". Edge's ends up as "Second", and "First" is lost.

**2. A lookout that's removed in one tab loses its name on another tab's card.**

- Input: open `/?planet=2&at=30N122W`, keep it, and rename it "Ridge". In a second tab, open
  `/?planet=2` and choose Ridge under Lookouts. Choose Remove in the first tab, and then Keep in the
  second.
- Right: both cards still say "Ridge", and it's kept as "Ridge" again. README.md says that a removed
  lookout's name stays on its card until she posts again, so that Keep undoes a slip.
- Seen: the second tab's card turns into "Your lookout", and Keep saves it as "30.0°N 122.0°W". The
  first tab's card then says that too, so her name is gone from both.

### For the owner to decide

- **Coordinates typed from a poster can give another count, with no warning.** Edge's poster, above,
  says 2.0°S 121.9°W and 133,886 hawks, but `/?planet=2&at=2.0S121.9W` opens "Your lookout" with 0.
  It does so even where Edge is kept, though the short links' ticket says to open the kept one.
  README.md gives that exception. With the dial at 10, about 1 in 135 places that see any hawks get
  another count this way. About 1 in 55 of them get a long link from Copy link.
- **Two tabs that save at the same instant lose a lookout, and neither says so.** README.md names
  this gap. Scripted presses of Keep lost one in 5 tries of 5. A person could hardly do it.
- **A saved list that can't be read looks like an empty one.** With its last three characters cut
  off by hand, Lookouts just explained how to begin. I found no way for the page to write such a list.
- **A short link that loses its end can open without a notice.** Eskava Strait with `&dial=15` counts
  133,886, and cut to `&dial=1` it counts 19,332. That follows from the ticket's format.
- **A plain link whose planet can't be read opens planet 2 without a notice,** as `/?planet=7.` does.
- **A kept lookout that she hasn't renamed gets a link that's hard to read or type,** such as
  `/?planet=2&at=2.2S79.7W&name=2.2%C2%B0S%2079.7%C2%B0W`. That's as the ticket has it.
- **A route's water can be out by more than the 120 km that README.md gave.** On planet 11129 the
  Whistling eagles' card says 677 km, and sounding every 4 km gives 827. The worst was 155 km, and
  about one planet in 1,000 is over 125. README.md now gives the larger figure.

### What I tried, and found sound

- The built site in Chromium: odd, damaged and cut links; the poles and the date line; Back and New
  planet; full storage; double clicks; sorting; five window sizes; and posters in every projection,
  with markup, Hebrew, control characters and 40 wide letters for titles.
- Twelve lookouts and a thirteenth on three planets, posted by dragging and clicking. At three
  settings of the dial, each row and the census agreed with the flocks on the cards.
- The page's own modules, called from a scratch program that was built natively. Planets 0 to 19,999
  each had 24 flocks, five to seven crossings with dry shores and short links that lead back to
  them, and no panic. On 400 planets, the filled areas stayed the same in 40,000 views centered on
  poles, edges and shores. Every coordinate that a short link can give was read back as written.

I didn't try other browsers, a real phone or a screen reader.
