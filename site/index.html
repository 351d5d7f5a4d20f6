<!doctype html>
<html lang="en">
<head>
  <meta charset="utf-8">
  <meta name="viewport" content="width=device-width, initial-scale=1">
  <meta name="description" content="Build an interest curve from bond prices, and see which quote drives the value of any future payment.">
  <title>Interest Curve Worksheet</title>
  %SCRIPTS%
  %STYLES%
</head>
<body></body>
</html>
