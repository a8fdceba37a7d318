<!doctype html>
<html lang="en">
<head>
  <meta charset="utf-8">
  <meta name="viewport" content="width=device-width, initial-scale=1">
  <title>Overnight Batch Year</title>
  <meta name="description" content="A year of overnight job runs, stacked night upon night, to expose slow creep toward opening time.">
  %SCRIPTS%
  %STYLES%
</head>
<body></body>
</html>
