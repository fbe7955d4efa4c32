<!doctype html>
<html lang="en">
<head>
  <meta charset="utf-8">
  <meta name="viewport" content="width=device-width, initial-scale=1">
  <title>Pool Pump Speed</title>
  <meta name="description" content="Find the cheapest speed and hours for your pool pump.">
  %SCRIPTS%
  %STYLES%
</head>
<body></body>
</html>
