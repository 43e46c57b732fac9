<!doctype html>
<html lang="en">
<head>
  <meta charset="utf-8">
  <meta name="viewport" content="width=device-width, initial-scale=1">
  <title>Two Losing Peg Boards</title>
  <meta name="description" content="Each peg panel loses alone. Find the stacking order that makes them win.">
  %SCRIPTS%
  %STYLES%
</head>
<body></body>
</html>
