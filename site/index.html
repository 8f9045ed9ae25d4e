<!doctype html>
<html lang="en">
<head>
  <meta charset="utf-8">
  <meta name="viewport" content="width=device-width, initial-scale=1">
  <title>Olives on Tuned Nets</title>
  <meta name="description" content="Stretch nets under an olive grove, and hear the bounces as a loop.">
  <link rel="icon" href="/olive.svg">
  %SCRIPTS%
  %STYLES%
</head>
<body></body>
</html>
