<!doctype html>
<html lang="en">
<head>
  <meta charset="utf-8">
  <meta name="viewport" content="width=device-width, initial-scale=1">
  <title>Stream Gauging Notes Checker</title>
  <meta name="description" content="Paste the depths and velocities from a river crossing, and see which lines look wrong and where to measure again.">
  <meta name="theme-color" content="#060b10">
  <link rel="icon" href="icon.svg">
  %SCRIPTS%
  %STYLES%
</head>
<body></body>
</html>
