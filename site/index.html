<!doctype html>
<html lang="en">
<head>
  <meta charset="utf-8">
  <meta name="viewport" content="width=device-width, initial-scale=1">
  <title>When the River Turns</title>
  <meta name="description" content="A silent picture for two players, with one key each. Row out, trade places, and race home to your rival's rhythm, backwards.">
  %SCRIPTS%
  %STYLES%
</head>
<body></body>
</html>
