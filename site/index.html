<!doctype html>
<html lang="en">
<head>
  <meta charset="utf-8">
  <meta name="viewport" content="width=device-width, initial-scale=1">
  <title>The Last Legible Carbon</title>
  <meta name="description" content="Read ever fainter carbon copies, and get a poster printed along the edge of your sight.">
  <meta name="theme-color" content="#2c4640">
  <link rel="icon" href="/icon.svg">
  %SCRIPTS%
  %STYLES%
</head>
<body></body>
</html>
