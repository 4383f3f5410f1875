<!doctype html>
<html lang="en">
<head>
  <meta charset="utf-8">
  <meta name="viewport" content="width=device-width, initial-scale=1">
  <title>Hide a Tune in Plain Hearing</title>
  <meta name="description" content="Weave decoy notes into a melody until it disappears, and see how soon a friend can hear it.">
  <link rel="icon" href="icon.svg">
  %SCRIPTS%
  %STYLES%
</head>
<body></body>
</html>
