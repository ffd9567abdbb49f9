stet 56 sha384:658c0ceddce032c2ec93ad0d6c2df790ca35b82e3f3ce2910de0543e517042ed50e513aa28f6096ac7d51be6bb79e9c1

// The sites that the page may load from or send to. It checks each address against this as it runs (stet doc NEEDS, Pages).
limits site
  may connect to self

  // The page's only routes are those that globe/atlas works out, and only the notebook's dial or a
  // link's can change the cost that they're chosen by.
  only site/src/globe/ may use site/src/globe/planet.stet, site/src/globe/migration.fly
  only site/src/notebook, site/src/sharing may use site/src/globe/atlas.set_water_cost

  // Only the buttons on a lookout's card can change what she has kept.
  only site/src/lookout_card may use site/src/keeping.keep, site/src/keeping.remove, site/src/keeping.rename

// Nothing in this folder can import the rest of the page, so routes can't depend on the camera.
folder site/src/globe trusted

ui site/
