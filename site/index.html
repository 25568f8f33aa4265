<!doctype html>
<html lang="en">
<head>
  <meta charset="utf-8">
  <meta name="viewport" content="width=device-width, initial-scale=1">
  <title>Signs of the Road Age</title>
  <meta name="description" content="A shading puzzle whose clue symbols have lost their meanings.">
  <link rel="icon" href="/cone.svg">
  %SCRIPTS%
  %STYLES%
</head>
<body></body>
</html>
