<!doctype html>
<html lang="en">
<head>
  <meta charset="utf-8">
  <meta name="viewport" content="width=device-width, initial-scale=1">
  <title>Fares that change at checkout</title>
  <meta name="description" content="Find where an airline’s displayed fares go stale, and divide a budget of price checks among them.">
  %SCRIPTS%
  %STYLES%
</head>
<body></body>
</html>
