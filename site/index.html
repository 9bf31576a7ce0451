<!doctype html>
<html lang="en">
<head>
  <meta charset="utf-8">
  <meta name="viewport" content="width=device-width, initial-scale=1">
  <meta name="description" content="Tap a cartoon body, and hear its nerves race, collide and cancel on their way to a drumming brain.">
  <meta name="theme-color" content="#170f2e">
  <link rel="icon" href="/icon.svg">
  <title>The Tingling Nerve Drum</title>
  %SCRIPTS%
  %STYLES%
</head>
<body></body>
</html>
