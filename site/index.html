<!doctype html>
<html lang="en" class="dark">
<head>
  <meta charset="utf-8">
  <meta name="viewport" content="width=device-width, initial-scale=1">
  <title>Where Has the Whale Drifted</title>
  <meta name="description" content="Lower a sounding line from a city above the clouds, and match a few ground heights to the map to discover where you are.">
  %SCRIPTS%
  %STYLES%
</head>
<body></body>
</html>
