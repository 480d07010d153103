<!doctype html>
<html lang="en">
<head>
  <meta charset="utf-8">
  <meta name="viewport" content="width=device-width, initial-scale=1">
  <title>Knock Out the Props</title>
  <meta name="description" content="A puzzle of arches, wooden frames and sideways thrust.">
  %SCRIPTS%
  %STYLES%
</head>
<body></body>
</html>
