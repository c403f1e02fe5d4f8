<!doctype html>
<html lang="en">
<head>
  <meta charset="utf-8">
  <meta name="viewport" content="width=device-width, initial-scale=1">
  <title>Draw the Hidden Heap</title>
  <meta name="description" content="Watch a hundred beads go by, and then sketch the pile that they made behind the curtain.">
  <meta name="theme-color" content="#0d1a1f">
  <link rel="icon" href="icon.svg">
  %SCRIPTS%
  %STYLES%
</head>
<body></body>
</html>
