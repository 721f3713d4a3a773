<!doctype html>
<html lang="en">
<head>
  <meta charset="utf-8">
  <meta name="viewport" content="width=device-width, initial-scale=1">
  <title>Which Teak to Cut</title>
  <meta name="description" content="Finds which teak trees to fell for the sum that you need, while giving up the least future growth.">
  %SCRIPTS%
  %STYLES%
</head>
<body></body>
</html>
