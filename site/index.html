<!doctype html>
<html lang="en">
<head>
  <meta charset="utf-8">
  <meta name="viewport" content="width=device-width, initial-scale=1">
  <title>Broken Nights Log</title>
  <meta name="description" content="An on-call diary that measures the unbroken rest between interruptions, works out a recovery start time and shows who keeps getting the bad nights.">
  <link rel="icon" href="/icon.svg">
  %SCRIPTS%
  %STYLES%
</head>
<body></body>
</html>
