<!doctype html>
<html lang="en">
<head>
  <meta charset="utf-8">
  <meta name="viewport" content="width=device-width, initial-scale=1">
  <title>The Hawk's World Map</title>
  <meta name="description" content="Roll an invented planet beneath a flat map, and find the straits where its hawks gather.">
  %SCRIPTS%
  %STYLES%
</head>
<body></body>
</html>
