<!doctype html>
<html lang="en">
<head>
  <meta charset="utf-8">
  <meta name="viewport" content="width=device-width, initial-scale=1">
  <title>What My Delayed Trip Owes</title>
  <meta name="description" content="Rebuild a disrupted journey leg by leg, and see which delay mattered and which carrier should answer for it.">
  %SCRIPTS%
  %STYLES%
</head>
<body></body>
</html>
