<!doctype html>
<html lang="en">
<head>
  <meta charset="utf-8">
  <meta name="viewport" content="width=device-width, initial-scale=1">
  <title>Forty Steps to Breakfast</title>
  <meta name="description" content="Build a chain-reaction machine while it runs, so that the egg cracks on exactly the fortieth step.">
  <link rel="icon" href="/egg.svg">
  %SCRIPTS%
  %STYLES%
</head>
<body></body>
</html>
