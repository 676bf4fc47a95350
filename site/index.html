<!doctype html>
<html lang="en">
<head>
  <meta charset="utf-8">
  <meta name="viewport" content="width=device-width, initial-scale=1">
  <title>Playtest Day Tables</title>
  <meta name="description" content="Plan a day of board game playtests, where the designers are each other's players.">
  <link rel="icon" href="/meeple.svg">
  %SCRIPTS%
  %STYLES%
</head>
<body></body>
</html>
