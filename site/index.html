<!doctype html>
<html lang="en">
<head>
  <meta charset="utf-8">
  <meta name="viewport" content="width=device-width, initial-scale=1">
  <title>Who Had Which Bunk</title>
  <meta name="description" content="A logic puzzle on a sleeper train. Redraw the lost berth list from what the passengers remember.">
  <link rel="icon" href="/icon.svg">
  %SCRIPTS%
  %STYLES%
</head>
<body></body>
</html>
