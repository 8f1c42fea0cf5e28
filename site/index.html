<!doctype html>
<html lang="en" class="dark">
<head>
  <meta charset="utf-8">
  <meta name="viewport" content="width=device-width, initial-scale=1">
  <meta name="description" content="Play a snare drum with two keys, while the page writes down and names your sticking.">
  <title>Two Sticks and a Snare</title>
  %SCRIPTS%
  %STYLES%
</head>
<body></body>
</html>
