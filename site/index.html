<!doctype html>
<html lang="en">
<head>
  <meta charset="utf-8">
  <meta name="viewport" content="width=device-width, initial-scale=1">
  <title>Who Added That Postscript</title>
  <meta name="description" content="Study a hand's slant, loops and joins, and spot the postscript that a neighbor slipped into a love letter.">
  <link rel="icon" href="/icon.svg">
  %SCRIPTS%
  %STYLES%
</head>
<body></body>
</html>
