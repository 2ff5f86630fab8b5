<!doctype html>
<html lang="en">
<head>
  <meta charset="utf-8">
  <meta name="viewport" content="width=device-width, initial-scale=1">
  <title>Reeds for the Starlings</title>
  <meta name="description" content="Restore a marsh tile by tile, and watch the starlings come home at dusk.">
  %SCRIPTS%
  %STYLES%
</head>
<body></body>
</html>
