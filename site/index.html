<!doctype html>
<html lang="en" class="dark">
<head>
  <meta charset="utf-8">
  <meta name="viewport" content="width=device-width, initial-scale=1">
  <meta name="description" content="Turn and order bronze bells so that two slow ringers can play a tune.">
  <title>Bells With Two Voices</title>
  <link rel="icon" href="bell.svg">
  %SCRIPTS%
  %STYLES%
</head>
<body></body>
</html>
