<!doctype html>
<html lang="en">
<head>
  <meta charset="utf-8">
  <meta name="viewport" content="width=device-width, initial-scale=1">
  <title>The Long Way Back</title>
  <meta name="description" content="A field for people who have never managed to make a boomerang come back.">
  %SCRIPTS%
  %STYLES%
</head>
<body></body>
</html>
