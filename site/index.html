<!doctype html>
<html lang="en">
<head>
  <meta charset="utf-8">
  <meta name="viewport" content="width=device-width, initial-scale=1">
  <meta name="description" content="A turn-based juggling duel on a timeline of nine beats.">
  <link rel="icon" href="/icon.svg">
  <title>Stolen in Midair</title>
  %SCRIPTS%
  %STYLES%
</head>
<body></body>
</html>
