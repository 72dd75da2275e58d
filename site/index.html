<!doctype html>
<html lang="en">
<head>
  <meta charset="utf-8">
  <meta name="viewport" content="width=device-width, initial-scale=1">
  <title>Rain That Never Lands</title>
  <meta name="description" content="A puzzle about clouds. Slide the layers of the sky, and build a staircase of damp air for the rain to come down.">
  <link rel="icon" href="/drop.svg">
  %SCRIPTS%
  %STYLES%
</head>
<body></body>
</html>
