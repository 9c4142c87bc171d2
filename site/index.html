<!doctype html>
<html lang="en">
<head>
  <meta charset="utf-8">
  <meta name="viewport" content="width=device-width, initial-scale=1">
  <meta name="description" content="Test headlines side by side, and wait for the sample before you crown one.">
  <link rel="icon" href="/icon.svg">
  <title>Headline Trial Board</title>
  %SCRIPTS%
  %STYLES%
</head>
<body></body>
</html>
