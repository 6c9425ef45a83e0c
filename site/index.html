<!doctype html>
<html lang="en">
<head>
  <meta charset="utf-8">
  <meta name="viewport" content="width=device-width, initial-scale=1">
  <title>Boarding Group Painter</title>
  <meta name="description" content="Paint an aircraft cabin with boarding groups, and see where simulated passengers lose the most time.">
  <link rel="icon" href="./icon.svg" type="image/svg+xml">
  %SCRIPTS%
  %STYLES%
</head>
<body></body>
</html>
