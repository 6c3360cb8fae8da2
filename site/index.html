<!doctype html>
<html lang="en">
<head>
  <meta charset="utf-8">
  <meta name="viewport" content="width=device-width, initial-scale=1">
  <title>Goats, Sheep and Winter Hay</title>
  <meta name="description" content="Share one Mongolian pasture between goats, sheep, cattle and horses, and follow the cash and the herd through ten years and a killing winter.">
  <link rel="icon" href="goat.svg">
  %SCRIPTS%
  %STYLES%
</head>
<body></body>
</html>
