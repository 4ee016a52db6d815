<!doctype html>
<html lang="en">
<head>
  <meta charset="utf-8">
  <meta name="viewport" content="width=device-width, initial-scale=1">
  <title>Salmon in the Air</title>
  <meta name="description" content="A one-button juggling game. Hold longer to throw higher, and land each salmon on its ticket.">
  <meta name="theme-color" content="#0b1f2c">
  <link rel="icon" href="/icon.svg">
  %SCRIPTS%
  %STYLES%
</head>
<body></body>
</html>
