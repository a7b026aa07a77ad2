<!doctype html>
<html lang="en">
<head>
  <meta charset="utf-8">
  <meta name="viewport" content="width=device-width, initial-scale=1">
  <title>Pantry Line Portions</title>
  <meta name="description" content="A counter for a mobile food pantry that adjusts portions so the end of the line gets a fair share.">
  %SCRIPTS%
  %STYLES%
</head>
<body></body>
</html>
