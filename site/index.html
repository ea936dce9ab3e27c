<!doctype html>
<html lang="en">
<head>
  <meta charset="utf-8">
  <meta name="viewport" content="width=device-width, initial-scale=1">
  <meta name="description" content="Control a whole town with very little money, and see whether the ladder stands through a bad year.">
  <link rel="icon" href="/icon.svg">
  <title>Nothing to Lean On</title>
  %SCRIPTS%
  %STYLES%
</head>
<body></body>
</html>
