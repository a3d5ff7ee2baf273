<!doctype html>
<html lang="en">
<head>
  <meta charset="utf-8">
  <meta name="viewport" content="width=device-width, initial-scale=1">
  <title>Windows in Harmony</title>
  <meta name="description" content="Play an apartment wall where neighboring windows form chords, and wander through harmony one note at a time.">
  %SCRIPTS%
  %STYLES%
</head>
<body></body>
</html>
