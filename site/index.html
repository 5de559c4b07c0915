<!doctype html>
<html lang="en">
<head>
  <meta charset="utf-8">
  <meta name="viewport" content="width=device-width, initial-scale=1">
  <title>Swap Table</title>
  <link rel="icon" href="/vegetables/radish.svg">
  %SCRIPTS%
  %STYLES%
</head>
<body></body>
</html>
