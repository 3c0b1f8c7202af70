<!doctype html>
<html lang="en">
<head>
  <meta charset="utf-8">
  <meta name="viewport" content="width=device-width, initial-scale=1">
  <title>The Missing Message</title>
  <meta name="description" content="Rebuilds email conversations from quoted text, finds the messages that were never handed over, and picks the ones that need reading.">
  %SCRIPTS%
  %STYLES%
</head>
<body></body>
</html>
